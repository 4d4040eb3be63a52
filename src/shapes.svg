<defs>
<path id="outline" d="M-19 2C-20-8-13-14-7-12C-3-11-1-9 3-11C7-14 13-16 17-10C23 0 15 11 2 13C-9 15-18 11-19 2Z"/>
<clipPath id="skin"><use href="#outline"/></clipPath>
<g id="edge"><use href="#outline" fill="none" stroke="#26211c" stroke-width="1.8"/></g>
<g id="plain"><use href="#outline" fill="#fff"/><use href="#edge"/></g>
<g id="black">
<use href="#outline"/><use href="#edge"/>
<path d="M-15 0Q-15-7-9-8" fill="none" stroke="#fff" stroke-width="1.6" stroke-linecap="round"/>
</g>
<g id="striped">
<use href="#outline" fill="#cdeab0"/>
<path d="M-15-16l4 32M-8-16l4 32M-1-16l4 32M6-16l4 32M13-16l4 32" stroke="#26211c" stroke-width="2.4" clip-path="url(#skin)"/>
<use href="#edge"/>
</g>
<g id="spotted">
<use href="#outline" fill="#ffc9c0"/>
<path d="M-11-6h.1M-13 4h.1M-4-1h.1M-3 8h.1M4-4h.1M6 5h.1M12-8h.1M14 0h.1" stroke="#26211c" stroke-width="4.6" stroke-linecap="round"/>
<use href="#edge"/>
</g>
<g id="half">
<use href="#outline" fill="#c5e3fa"/>
<path d="M-2-16l4 32H-22V-16Z" clip-path="url(#skin)"/>
<use href="#edge"/>
</g>
<g id="starred">
<use href="#outline" fill="#ffe58f"/>
<path d="M0-8L2.4-1.3L9.5-1.1L3.9 3.3L5.9 10.1L0 6.1L-5.9 10.1L-3.9 3.3L-9.5-1.1L-2.4-1.3Z"/>
<use href="#edge"/>
</g>
<g id="cup" stroke="#26211c" stroke-width="1.6" stroke-linejoin="round">
<path d="M-41 108L-33 7Q-32 0-25 0H25Q32 0 33 7L41 108Z" fill="#fffaf0"/>
<path d="M-34 21L-33 7Q-32 0-25 0H25Q32 0 33 7L34 21Z" fill="#f3d5ae"/>
<rect x="-44" y="108" width="88" height="7" rx="3.5" fill="#f3d5ae"/>
</g>
<path id="cross" d="M-13-12L13 12M13-12L-13 12" stroke="#b3261e" stroke-width="4" stroke-linecap="round"/>
<path id="strike" d="M-37 4L37-4" stroke="#b3261e" stroke-width="1.8" stroke-linecap="round"/>
</defs>
