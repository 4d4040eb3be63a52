# Notes

## Rules that must always hold
1. Exactly one row fits all the clues on a card, and it's the hidden row.
2. Every clue is needed: drop any one, and another row fits too.
3. A score is true, and counts no bean twice, even when kinds repeat.
4. The hidden row is never one of the guesses.
5. No clue gives away too much, alone or after the clues above it.
6. After each clue, the key rules out all that the clues so far rule out, and nothing else.
7. Nothing on the pupil's card, or anywhere in `cards.html`, seen or unseen, shows an answer. What a pupil could guess from the choice of head start doesn't count.
8. The key's hint leads to the hidden row, one clue at a time.
9. A level and a number always give the same card and the same head start, from any command, so that a key can be made long after printing.
10. No two cards in a class set hide the same row, and the list and the answer sheet give each card's true answer.
11. A class set avoids the row of every card, of any level, that's named in any used file, or else it's refused. No used file is changed.
12. A head start never crosses out the bean that's hidden under that cup, and never makes a clue needless. The list names just the bean that's crossed out on the card.
13. A failed save never leaves one set's cards beside another's answers. Either both files are as they were, or there's no `cards.html`.

## Other rules

### Pictures
- Cards don't say that the hidden row is never all of one kind, and such rows count as possible answers.
- The key lists whole rows when there are 18 or fewer, and otherwise shows their share as a bar.
- A head start shows only on the card and in the list. Where no bean will do, both are just as they'd be without `--head-start`.
- In DejaVu Sans and in Liberation Sans, words overlap nothing, and stay 5 mm from the edges and the cutting lines. Labels on one line, such as "right place" and "wrong place", are at least 2 mm apart.

### Used files
- Each line that isn't blank begins with a card's name: its level, an optional word "card", and its number in digits, with spaces or tabs between. Extra spaces or tabs are ignored, and so are byte-order marks at the start of any line. A line ends in a line feed, a carriage return, or the two as Windows writes them.
- A note begins at its line's first colon, and may name that line's own card. Another card counts as named even if its level is joined to the word before, or its number to the word after. A number that no card has, such as 0, names none.

### Saving
- A pack's files are named like `easy-cards-1-4.svg` and `easy-key-1.svg`.
- Saving replaces a file of the same name, and makes a pack's or a set's folder if it's missing.
- A class set's older `cards.html` is removed, then `answers.html` is saved, then the new `cards.html`, and only then is the list printed. `cards.html` keeps its permissions, and if it's a link that stays within the folder, the file that it leads to is replaced. If it's any other link, a folder or read-only, nothing is saved or removed.

### Options, messages and exit codes
- Any repeated option but `--used` takes its last value.
- The list and `--level` have levels in lower case only.
- A class set that's refused saves nothing and makes no folder. The first fault is reported: in the command line, then in each used file in the order given, then level by level. Within a used file, a wrong line, which is named by its file and its place there, comes before the set's being saved over it. Within a level, too few rows comes before running out of numbers.
- The exit code is 2 for a wrong command line, for running past the largest card number, or if the set would replace a used file. It's 1 if a file can't be saved, a used file can't be read or has a wrong line, or a level has too few rows left. It's 101 if a pack or a class set was saved but its closing line or list can't be printed, and 141 for a closed pipe.
