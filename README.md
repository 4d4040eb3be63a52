# Beans Under the Cups

Makes five-minute logic cards as SVG. A card hides a row of patterned beans and shows a few wrong
guesses, each marked with how many beans are in the right place, and how many are right but
misplaced. The pupil crosses out beans in the cups until one row is left. The teacher's key shows
the answer, and which beans and rows can be ruled out after each clue. Both work in black and white.

## Running it

Build it with `stet build`, which writes tmp/main. Then:

    tmp/main class tmp/week1 --easy 20 --medium 8 --hard 4 > tmp/used.txt
    tmp/main class tmp/week2 --easy 20 --medium 12 --used tmp/used.txt >> tmp/used.txt
    tmp/main class tmp/first --easy 12 --head-start
    tmp/main pack tmp/class --level easy --sheets 3
    tmp/main card --level hard --number 7 --out tmp/card.svg
    tmp/main key --level hard --number 7 > tmp/key.svg

`class` makes 1 to 120 cards that all hide different rows. It saves `cards.html`, with four cards to
an A4 page, and `answers.html`, with 40 answers and hints to a page. Then it lists the cards, as in
`easy 1: striped spotted black`. `--used` names a file of such lines, or of just `hard 24`, and the
new set avoids those cards' rows too. Repeat `--used` to name more files, and all of them count. If
a level has too few rows left, it says how many. If a save fails, no list is printed, and the folder
has either its old set or no `cards.html`.

A used file may also name a card as it's printed, as in `Easy card 5`, in any capitals. What follows
a colon is a note, and is ignored unless it names another card. Then the set is refused, since two
lines may have run together. So a note can't have a level followed by a number: "too hard 4 me" is
refused too.

**Add to the used file with `>>`.** With `>` in its place, the shell empties the file before it's
read, so the record is lost and old cards come again. **Runs at the same time mustn't share a used
file or a folder,** or they may give out the same cards, or mix one set's cards with another's
answers.

`--head-start`, for `class` or `card`, crosses out one wrong bean in each card's cups, to show a new
pupil how. The list names it, as in `easy 1: striped spotted black (cup 1 isn't plain)`. It's the
first wrong bean that leaves every clue needed: cups from the left, and kinds in the legend's order.
A rare card has no such bean, and is printed without a head start. Easy 10785 is one, and there are
eight among the first 99,999 easy cards.

`pack` saves A4 sheets of four cards to cut apart, and a key for each card. Its cards may repeat a
row. Open either command's files in a browser to print them. Without `--number`, `class`, `card`
and `pack` pick one at random. Each card shows its level and number, which are all that `key` needs.

| Level | Cups | Kinds of bean | Clues | Rows to hide |
|-|-|-|-|-|
| easy | 3 | 4 | 3 | 60 |
| medium (the default) | 4 | 4 | 4 | 252 |
| hard | 4 | 6 | 5 | 1,290, which include medium's |

## How guesses are chosen

- Each clue rules out at least half of the rows that are left. Together with the clues above it,
  it lets a pupil cross out a bean.
- No clue rules out more than nine rows in ten, whether alone or after the clues above it.
- No guess is just the hidden beans in another order.
- A card can be solved by looking at one clue at a time, beside the beans that aren't crossed out.
  The key gives an order that works, as a hint.

These are measured without any head start, which doesn't change the guesses.

## What's proved, and what's tested

**Proved,** of what's worked out before anything is drawn or printed:
- A score is true, and counts no bean twice, however kinds repeat.
- A card has the level and number that were asked for, and that level's count of clues. Each clue
  rules out at least half of the rows that are left. The hidden row isn't all of one kind.
- After each clue, the key's rows are just those that fit the clues so far. They include the hidden
  row, and none is counted twice.
- The key crosses a bean out of a cup just when none of those rows has it there. The cross is bold
  just when the bean was still possible before that clue. A cup gets a sentence just when it has a
  bold cross. Which beans the sentence names is only tested.
- The hint leads to the hidden row and no other, if at each step the pupil crosses out every bean
  that the clue rules out, given the beans that are left.
- No two cards in a class set hide the same row, and none hides the row of a card that was read
  from a used file. Reading those files is only tested.
- A class set has the counts that were asked for: easy, then medium, then hard. Each level counts up
  from the first number, and passes over a card just when its row is already chosen or used. Each
  card is the one that its level and number give. It's only tested that a set isn't wrongly refused.
- A head start is never the bean that's hidden under its cup, and it leaves every clue needed. It's
  the first such bean in the cups, and there's none only if no bean would do. It's only tested that
  the card and the list show that bean, and that the card keeps its clues and answer.

**Checked on every card as it's made.** The search tries other guesses until these hold, and its
checks are proved to catch any card that breaks one:
- Exactly one row fits all the clues, and it's the hidden row.
- Dropping any clue lets another row fit.
- Each guess has a bean for every cup, and only the level's kinds.
- No guess is the hidden row, or its beans in another order.
- No clue rules out more than nine rows in ten, alone or after the clues above it.
- The card can be solved one clue at a time.

**A head start isn't counted** in the key, the hint, or the limits on what a clue rules out. With its
bean crossed out, a clue may rule out under half of the rows or over nine in ten, and a step of the
hint may cross out nothing.

**Only tested:** that the search finds a card, that the levels have the sizes in the table, that each
clue adds a cross to the key, the commands and saving, and the wording and drawing. Used files are
tested with generated names, spellings and line ends. Saving a class set is tested on a simulated
disk, with a failure, a kill and a power cut at each step. Eight scripts, which need Python 3, read
the finished pictures:
- test/read_back.py solves 183 cards afresh. It checks each key's answer, counts, crosses, sentences,
  rows, bars and legend, and follows its printed hint to the answer. It also reads each card's
  instructions, and the numbers on its clues and columns.
- test/no_giveaway.py checks that a card doesn't show its answer. Apart from their numbers, guesses
  and scores, 32 cards of each level are the same byte for byte, and so are their sheets,
  whether in a pack or in `cards.html`.
- test/printed_cards.py checks that 1,980 cards, 360 of them hard, still have the clues and answers
  that they were first printed with.
- test/on_paper.py checks the paper sizes, and that each kind of bean keeps its pattern.
- test/class_set.py compares the list, cards and answer sheet of three class sets, one of 120 cards,
  with what `card` and `key` give. It also times a file of 2,000 used cards.
- test/head_start.py solves 126 cards with head starts afresh, and compares each cross with the list
  and with what `card` gives. Apart from the crosses and the words above the cups, the set's files
  are byte for byte those made without the option.
- test/in_browser.py prints three class sets from Chromium, and counts their A4 pages. It checks
  that no words or beans overlap on an answer sheet with the longest numbers and hints, and that a
  head start's words overlap nothing. It's skipped if Chromium isn't installed.
- test/fonts.py measures cards, sheets, keys and answer sheets of each level in Chromium, with the
  longest numbers and hints. Words have to overlap nothing, stay 2 mm from others on their line, and
  stay 5 mm from the edges and cutting lines. It's skipped without Chromium or either font.

The fonts that were tried are Liberation Sans and DejaVu Sans. The pictures ask first for Arial or
Helvetica, whose widths Liberation Sans copies, but those haven't been tried, and nor has any other
browser. No test would see a bean too small to read.
