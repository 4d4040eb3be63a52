# Beans Under the Cups

This program makes five-minute logic cards for pupils who finish early. A card hides a row of
patterned beans under cups, and shows a few wrong guesses. Each guess is marked with how many beans
are in the right place, and how many are right but misplaced. The pupil crosses out beans in the
cups until one row is left. The teacher gets the answers and a hint for each card, and everything
can be printed in black and white.

## Making a class set

The cards in a class set all hide different rows, so no pupil can copy another's answer. These
commands build the program, make a set of eight cards, and keep a list of them in tmp/used.txt.

    stet build
    tmp/main class tmp/week1 --easy 4 --medium 3 --hard 1 --number 1 >> tmp/used.txt
    cat tmp/used.txt

The list gives each card's level, number and answer.

    easy 1: striped spotted black
    easy 2: plain black spotted
    easy 3: striped spotted plain
    easy 4: black plain plain
    medium 1: black plain black black
    medium 2: striped plain striped spotted
    medium 3: striped striped plain spotted
    hard 1: striped spotted plain starred

Open the two files in tmp/week1 in a browser, and print them on A4 paper.
- `cards.html` is for the pupils. It has four cards to a page, with lines to cut along.
- `answers.html` is for you. It has each card's answer and hint, 40 to a page.

A set can have from 1 to 120 cards. Each level counts up from `--number`, or from a random number if
you leave that out. These are the three levels.

| Level | Cups | Kinds of bean | Clues | Rows to hide |
|-|-|-|-|-|
| easy | 3 | 4 | 3 | 60 |
| medium | 4 | 4 | 4 | 252 |
| hard | 4 | 6 | 5 | 1,290, which include medium's |

## Making the next week's set

Name the list with `--used`, and the new set avoids those cards' rows too. This adds the new cards
to the same list, ready for the week after.

    tmp/main class tmp/week2 --easy 2 --medium 2 --number 1 --used tmp/used.txt >> tmp/used.txt

The list now ends with four more lines.

    easy 5: black plain striped
    easy 6: spotted plain black
    medium 4: black spotted spotted spotted
    medium 5: black plain spotted striped

**Add to the used file with `>>`.** With `>` in its place, the shell empties the file before it's
read, so the record is lost and old cards come again.

**Runs at the same time mustn't share a used file or a folder,** or they may give out the same
cards, or mix one set's cards with another's answers.

If a level has too few rows left, the program refuses the set and says how many there are. If a save
fails, no list is printed, and the folder has either its old set or no `cards.html`.

You can repeat `--used` to name more files, and all of them count. You can also write lines by hand,
such as `hard 24` or `Easy card 5`, in any capitals. What follows a colon is a note, and is ignored
unless it names another card. Then the set is refused, since two lines may have run together. So the
note "too hard 4 me" is refused on any line but hard 4's own.

## Head starts, single cards and packs

The option `--head-start`, for `class` or `card`, crosses out one wrong bean on each card, to show a
new pupil how.

    tmp/main class tmp/first --easy 12 --number 1 --head-start

The list names that bean, as in `easy 1: striped spotted black (cup 1 isn't plain)`. It's the first
wrong bean that leaves every clue needed, taking the cups from the left and the kinds in the
legend's order. A rare card has no such bean, and is printed without a head start. Easy 10785 is
one, and there are eight among the first 99,999 easy cards.

The command `card` draws one card as SVG. The command `key` draws its key, which shows the answer,
and which beans and rows can be ruled out after each clue. A key needs only the level and number
that are printed on its card. Both commands print the SVG, or save it in the file after `--out`.

    tmp/main card --level hard --number 7 --out tmp/card.svg
    tmp/main key --level hard --number 7 --out tmp/key.svg

The command `pack` saves A4 sheets of four cards, and a key for each card, to print from a browser.
Unlike a class set, a pack may have two cards that hide the same row.

    tmp/main pack tmp/sheets --level easy --sheets 3

Unless you say otherwise, `card` and `pack` make medium cards and pick a number at random.

## How guesses are chosen

- Each clue rules out at least half of the rows that are left. Together with the clues above it,
  it lets a pupil cross out a bean.
- No clue rules out more than nine rows in ten, whether alone or after the clues above it.
- No guess is just the hidden beans in another order.
- A card can be solved by looking at one clue at a time, beside the beans that aren't crossed out.
  The key gives an order that works, as a hint.

These are measured without any head start, which doesn't change the guesses.

## What's proved, and what's tested

**These rules are proved** of what the program works out, before anything is drawn or printed.
- A score is true, and counts no bean twice, however kinds repeat.
- A card has the level and number that were asked for, and that level's count of clues. Each clue
  rules out at least half of the rows that are left. The hidden row isn't all of one kind.
- After each clue, the key's rows are just those that fit the clues so far. They include the hidden
  row, and none is counted twice.
- The key crosses a bean out of a cup just when none of those rows has it there. The cross is bold
  just when the bean was still possible before that clue. A cup gets a sentence just when it has a
  bold cross. Which beans the sentence names is only tested.
- The hint leads to the hidden row and no other, if at each step the pupil crosses out every bean
  that the clue rules out, given the beans that are left.
- No two cards in a class set hide the same row, and none hides the row of a card that was read
  from a used file. Reading those files is only tested.
- A class set has the counts that were asked for: easy, then medium, then hard. Each level counts up
  from the first number, and passes over a card just when its row is already chosen or used. Each
  card is the one that its level and number give. It's only tested that a set isn't wrongly refused.
- A head start is never the bean that's hidden under its cup, and it leaves every clue needed. It's
  the first such bean in the cups, and there's none only if no bean would do. It's only tested that
  the card and the list show that bean, and that the card keeps its clues and answer.

**These rules are checked on every card as it's made.** The search tries other guesses until they
hold, and its checks are proved to catch any card that breaks one.
- Exactly one row fits all the clues, and it's the hidden row.
- Dropping any clue lets another row fit.
- Each guess has a bean for every cup, and only the level's kinds.
- No guess is the hidden row, or its beans in another order.
- No clue rules out more than nine rows in ten, alone or after the clues above it.
- The card can be solved one clue at a time.

**A head start isn't counted** in the key, the hint, or the limits on what a clue rules out. With its
bean crossed out, a clue may rule out under half of the rows or over nine in ten, and a step of the
hint may cross out nothing.

**The rest is only tested.** That includes the commands, saving, the wording and the drawing. It also
includes that the search finds a card, that the levels have the sizes in the table, and that each
clue adds a cross to the key.
- The tests in src/ try generated used files, and save a class set on a simulated disk, with a
  failure, a kill and a power cut at each step.
- The scripts in test/ solve the finished pictures afresh. They also check that no card shows its
  answer, that printed cards haven't changed, and that pages fit the paper with no overlaps. Each
  script says at its top what it checks. They need Python 3, and those that measure pages are
  skipped without Chromium or the fonts that they name.

To check all of this, run `stet prove --thorough` and then `stet test --thorough --scripts`.

The fonts that were tried are Liberation Sans and DejaVu Sans. The pictures ask first for Arial or
Helvetica, whose widths Liberation Sans copies, but those haven't been tried, and nor has any other
browser. No test would see a bean too small to read.
