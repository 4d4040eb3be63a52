# Notes

## Open questions about the spec
- May a used card's note name that same card, as in `hard 4: too hard 4 me`? The ticket refuses "another card". Here the line is accepted, since it names one card and none is lost.

## Rules that must always hold
1. Exactly one row fits all the clues on a card, and it's the hidden row.
2. Every clue is needed: drop any one, and another row fits too. With a head start, that row doesn't have the crossed-out bean.
3. A score is true, and counts no bean twice, even when kinds repeat.
4. The hidden row is never one of the guesses.
5. No clue gives away too much, alone or after the clues above it.
6. After each clue, the key rules out all that the clues so far rule out, and nothing else.
7. Nothing on the pupil's card, or anywhere in `cards.html`, seen or unseen, shows an answer.
8. The key's hint leads to the hidden row, one clue at a time.
9. A level and a number always give the same card, so that a key can be made long after printing.
10. No two cards in a class set hide the same row, and none hides a used card's row, of any level.
11. Each card in a class set is the one that `card` and `key` give for its level and number, and the list and the answer sheet give its true answer.
12. Every card named in any used file is avoided, or the set is refused. No used file is changed.
13. A head start's bean is never the one hidden under that cup.
14. A level and a number always give the same head start, from `card` or `class`.
15. The list names just the bean that's crossed out on the card.
16. A failed save never leaves one set's cards beside another's answers. Either both files are as they were, or there's no `cards.html`.

## Other rules
- The key lists whole rows when there are 18 or fewer, and otherwise shows their share as a bar.
- A pack's files are named like `easy-cards-1-4.svg` and `easy-key-1.svg`, and its folder is made if it's missing.
- Two cards in a pack may hide the same row.
- Cards don't say that the hidden row is never all of one kind, and such rows count as possible answers.
- A class set has 1 to 120 cards: easy, then medium, then hard. Each level counts up from the same number, and passes over a card just when its row is already chosen or used.
- A class set is `answers.html`, with 40 cards to a page, and `cards.html`, with four. An older `cards.html` is removed, the two are saved in that order, and only then is the list printed.
- A `cards.html` that's replaced keeps its permissions. If it's a link that stays within the folder, the file that it leads to is replaced. If it's any other link, a folder or read-only, nothing is saved or removed.
- A used file names a card by its level, an optional word "card", and its number in digits, in any capitals, with spaces or tabs between. Each line begins with one, unless it's blank. Extra spaces or tabs are ignored, and so are byte-order marks at the start of any line. A line ends in a line feed, a carriage return, or the two as Windows writes them.
- After a line's first colon comes a note, which is ignored unless it names another card. That counts even if its level is joined to the word before, or its number to the word after. A number that no card has, such as 0, names none.
- A class set that's refused saves nothing and makes no folder. The first fault is reported: in the command line, then in each used file in the order given, then level by level. Within a used file, a wrong line comes before the set's being saved over it. Within a level, too few rows comes before running out of numbers.
- A wrong line's message names its used file, and the line within that file.
- Any repeated option but `--used` takes its last value.
- `--head-start`, which only `card` and `class` take, crosses out the first wrong bean that leaves every clue needed: cups from the left, and within a cup plain, black, striped, spotted, half, starred. If no bean would, the card has no cross and no new words, and nothing is added to its line in the list.
- Neither the hint nor rule 5's "too much" counts a head start. Rule 7 allows what a pupil could guess from the order of preference.
- The key and the answer sheet don't show a head start, so a step of the hint may cross out only the bean that's crossed out already.
- The list and `--level` have levels in lower case only.
- In DejaVu Sans and in Liberation Sans, words overlap nothing, and stay 5 mm from the edges and the cutting lines. Labels on one line, such as "right place" and "wrong place", are at least 2 mm apart.
- Saving replaces a file of the same name.
- The exit code is 2 for a wrong command line, for running past the largest card number, or if the set would replace a used file. It's 1 if a file can't be saved, a used file can't be read or has a wrong line, or a level has too few rows left. It's 101 if a pack or a class set was saved but its closing line or list can't be printed, and 141 for a closed pipe.
