# Notes

## Open questions about the spec
- How much is "too much" for a clue to give away? Here it's ruling out more than nine rows in ten, or scoring every bean of the guess, which would leave only their order to find. That's measured alone and in the printed order. Should it hold in any order? About one hard card in fifty, such as 9, has a clue that rules out more if it's used last.
- The spec doesn't say how old the pupils are, so there are three levels. Nobody has timed pupils on them.
- How hard may a step of the hint be? Here a pupil weighs a clue's two numbers together. One who uses the count in the right place and the total only separately gets stuck on about 25% of easy cards, 50% of medium and 40% of hard. Such cards could be refused.
- May two cards in a pack hide the same row? Here they're made independently, so a row repeats on one easy sheet in ten, and in seven of ten easy packs of three sheets. A pack could skip such numbers, up to easy's 60 rows.
- Should a card say that the hidden row is never all of one kind? Here it doesn't, and such rows count as possible answers. A pupil who knew could do without a clue on one easy card in twenty, such as 15.

## Rules that must always hold
1. Exactly one row fits all the clues on a card, and it's the hidden row.
2. Every clue is needed: drop any one, and another row fits too.
3. A score is true, and counts no bean twice, even when kinds repeat.
4. The hidden row is never one of the guesses.
5. No clue gives away too much, alone or after the clues above it.
6. After each clue, the key rules out all that the clues so far rule out, and nothing else.
7. Nothing on the pupil's card shows the answer.
8. The key's hint leads to the hidden row, one clue at a time.
9. A level and a number always give the same card, so that a key can be made long after printing.

## Other rules
- The key lists whole rows when there are 18 or fewer, and otherwise shows their share as a bar.
- A pack's files are named like `easy-cards-1-4.svg` and `easy-key-1.svg`, and its folder is made if it's missing.
- Saving replaces a file of the same name.
- The exit code is 2 for a wrong command line, 1 if a picture can't be saved, 101 if a pack was saved but its closing line can't be printed, and 141 for a closed pipe.
