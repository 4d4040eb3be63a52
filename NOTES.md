# Notes

## Open questions about the spec
- What if `--used` names the very `cards.html` or `answers.html` that a class set would replace? Here "the file is never changed" wins: nothing is saved, and the exit code is 2.
- Is a line of the used file with nothing before its colon blank? Here it's refused, since it may be a card that has lost its name.

## Rules that must always hold
1. Exactly one row fits all the clues on a card, and it's the hidden row.
2. Every clue is needed: drop any one, and another row fits too.
3. A score is true, and counts no bean twice, even when kinds repeat.
4. The hidden row is never one of the guesses.
5. No clue gives away too much, alone or after the clues above it.
6. After each clue, the key rules out all that the clues so far rule out, and nothing else.
7. Nothing on the pupil's card, or anywhere in `cards.html`, seen or unseen, shows an answer.
8. The key's hint leads to the hidden row, one clue at a time.
9. A level and a number always give the same card, so that a key can be made long after printing.
10. No two cards in a class set hide the same row, and none hides a used card's row, of any level.
11. Each card in a class set is the one that `card` and `key` give for its level and number, and the list and the answer sheet give its true answer.
12. The used file is never changed.

## Other rules
- The key lists whole rows when there are 18 or fewer, and otherwise shows their share as a bar.
- A pack's files are named like `easy-cards-1-4.svg` and `easy-key-1.svg`, and its folder is made if it's missing.
- Two cards in a pack may hide the same row.
- Cards don't say that the hidden row is never all of one kind, and such rows count as possible answers.
- A class set has 1 to 120 cards: easy, then medium, then hard. Each level counts up from the same number, and passes over a card just when its row is already chosen or used.
- A class set is `answers.html`, with 40 cards to a page, and `cards.html`, with four. They're saved in that order, and only then is the list printed. If the second save fails, an older `cards.html` stays beside the new answers.
- A line of the used file is a level in lower case and a number in digits. A colon and all after it are ignored, as are blank lines, extra spaces or tabs, Windows line ends and a byte-order mark.
- A class set that's refused saves nothing and makes no folder. The first fault is reported: in the command line, then in the used file, then level by level, where too few rows comes before running out of numbers.
- Saving replaces a file of the same name.
- The exit code is 2 for a wrong command line or running past the largest card number. It's 1 if a file can't be saved, the used file can't be read or has a wrong line, or a level has too few rows left. It's 101 if a pack or a class set was saved but its closing line or list can't be printed, and 141 for a closed pipe.
