# Beans Under the Cups

Makes five-minute logic cards as SVG. A card hides a row of patterned beans and shows a few wrong
guesses, each marked with how many beans are in the right place, and how many are right but
misplaced. The pupil crosses out beans in the cups until one row is left. The teacher's key shows
the answer, and which beans and rows can be ruled out after each clue. Both work in black and white.

## Running it

Build it with `stet build`, which writes tmp/main. Then:

    tmp/main pack tmp/class --level easy --sheets 3
    tmp/main card --level hard --number 7 --out tmp/card.svg
    tmp/main key --level hard --number 7 > tmp/key.svg

`pack` saves A4 sheets of four cards to cut apart, and a key for each card. Open them in a browser
to print them. Without `--number`, `card` and `pack` pick one at random. Each card shows its level
and number, which are all that `key` needs.

| Level | Cups | Kinds of bean | Clues |
|-|-|-|-|
| easy | 3 | 4 | 3 |
| medium (the default) | 4 | 4 | 4 |
| hard | 4 | 6 | 5 |

## How guesses are chosen

- Each clue rules out at least half of the rows that are left, and lets a pupil cross out a bean.
- No clue rules out more than nine rows in ten, whether alone or after the clues above it.
- No guess is just the hidden beans in another order.
- A card can be solved by looking at one clue at a time, beside the beans that aren't crossed out.
  The key gives an order that works, as a hint.

## What's proved, and what's tested

**Proved:**
- A score is true, and counts no bean twice, however kinds repeat.
- The rows that are worked out for each step of the key are just those that fit the clues so far,
  and include the hidden row. A bean is ruled out of a cup just when none of them has it there.

**Checked on every card as it's made,** by a check that's proved to accept just the right puzzles:
- Exactly one row fits all the clues, and it's the hidden row.
- Dropping any clue lets another row fit.
- The hidden row isn't one of the guesses.

**Only tested:** that the search finds a card, how guesses are chosen, the key's counts, sentences
and hint, the commands, and the drawing, including that a card doesn't show its answer.
test/read_back.py, which needs Python 3, reads the finished pictures and solves them afresh.
