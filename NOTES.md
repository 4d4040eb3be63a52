# Notes

## Open questions about the spec
- How much is "too much" for a clue to give away? Here it's ruling out more than nine rows in ten, or scoring every bean of the guess, which would leave only their order to find.
- The spec doesn't say how old the pupils are, so there are three levels. Nobody has timed pupils on them.

## Rules that must always hold
1. Exactly one row fits all the clues on a card, and it's the hidden row.
2. Every clue is needed: drop any one, and another row fits too.
3. A score is true, and counts no bean twice, even when kinds repeat.
4. The hidden row is never one of the guesses.
5. No clue gives away too much, alone or after the clues above it.
6. After each clue, the key rules out all that the clues so far rule out, and nothing else.
7. Nothing on the pupil's card shows the answer.
8. The key's hint leads to the hidden row, one clue at a time.
9. A level and a number always give the same card, so that a key can be made long after printing.

## Other rules
- The hidden row is never all of one kind. Such rows still count as possible answers to rule out.
- The key lists whole rows when there are 18 or fewer, and otherwise shows their share as a bar.
- Cards in a pack are made independently, so two may hide the same row.
- A pack's files are named like `easy-cards-1-4.svg` and `easy-key-1.svg`, and its folder is made if it's missing.
- Saving replaces a file of the same name.
- The exit code is 2 for a wrong command line, and 1 if a picture can't be saved.
