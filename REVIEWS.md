# Reviews

## 2027-01-08, of b5fc72f

One bug, in the command line. No wrong answer, score, hint or head start was found.

### What was tried
- Read 5,706 cards back from class sets with head starts, and solved each afresh: 2,400 easy, 2,016
  medium and 1,290 hard, which hide every row of every level. Each list was added to the used file
  until the level ran out. Every clue was needed, no row was repeated, each hint led to the answer,
  and the cards, lists and answer sheets agreed.
- Measured 713 keys and 178 sheets of cards in Chromium, some with the longest numbers. No words
  overlap. Looked at a hard key, and at head starts in grey, where a black bean's cross is clear.
- The 16 given cases, the largest numbers, repeated options, odd folder names, links, a full output,
  a save cut short, two runs at once, and a list piped into the next run.
- Used files with odd line ends, encodings and spaces. One of 20,000 lines took under a second.

### Bugs
1. **With two `--used` files, the first is dropped without a word, and its cards are given out again.**

       tmp/main class w1 --easy 2 -n 1 > w1.txt
       tmp/main class w2 --easy 2 -n 1 --used w1.txt > w2.txt
       tmp/main class w3 --easy 2 -n 1 --used w1.txt --used w2.txt

   The right answer is easy 5 and easy 6, as with both lists in one file, or else exit 2 for a wrong
   command line. The teacher named both files as used, and rule 10 says that no card hides a used
   card's row. Nothing in README.md, NOTES.md or `--help` says that only the last file counts.

   The program lists easy 1 and easy 2 and exits with 0, and `w3/cards.html` is week 1's, byte for
   byte. With 20 easy cards a week and no `-n`, one run repeated 11 of week 1's 20 answers.

### For the owner to decide
These keep to the rules as they're written, but could hurt a teacher or a pupil.

1. **Should a used card be lost when two lines run together?** All after a colon is ignored, so
   there's no warning.
   - Save `easy 1: striped spotted black` as `u` with no final line end, as some editors do. Run
     `class s --easy 2 -n 1 --used u >> u`, as README.md shows. The first line now ends in
     `blackeasy 2: plain black spotted`, and the next run gives out easy 2 again.
   - A list whose lines end in a lone carriage return counts as its first card only. With easy 1 to
     3 listed that way, `class s --easy 3 -n 1 --used u` gives easy 2, 3 and 4.
2. **Should the hint allow for a head start?** On easy 5 it's "1, 2, 3, 1", but beside the cross,
   clue 1 at first crosses out nothing. A stuck beginner is sent to a clue that doesn't help. Some
   step was idle on 16% of the easy cards, 13% of medium and 9% of hard, and it was the first step
   on 4% of easy. The hint still reached the answer every time.
3. **Should a head start count towards "too much"?** Beside easy 4's cross, clue 2 alone rules out
   45 of 48 rows. A clue ruled out over nine in ten on 7% of easy cards, 3% of medium and 14% of hard.
4. **May the cross hint at the answer?** Where cup 1's black bean was crossed out, cup 1 was plain on
   57% of easy cards, 51% of medium and 49% of hard. Chance would give 33%, 33% and 20%.
5. **Is needing every clue worth a different head start, or none?** On 34% of the cards, the bean
   wasn't the ticket's first choice. `card -l easy -n 10785 --head-start` has no cross at all, and
   exits with 0 without a word, though the ticket says that each card has one.
6. **May a folder hold one set's cards beside another's answers?** It does if the second save fails,
   which exits with 1, as NOTES.md says. It also did, with no message, in 9 of 30 tries of saving two
   sets in one folder at once. The numbers on the cards would show the mismatch.
7. **Should a byte-order mark be ignored after the first line?** Two used files that each begin with
   one, joined by `cat`, are refused at the second's first line, which looks right in an editor.

## 2027-01-08, of 7a5487f

No new bug. The code is as it was for the review above, and its bug with two `--used` files is still
there. This review looked at packs, what the keys say, printing, and where the used file comes from.

### What was tried
- Read 19,200 cards and their keys back from packs, and solved each afresh: 8,000 easy, 8,000 medium
  and 3,200 hard, with numbers around 2^31, 2^32, 2^53 and the largest. Every answer, score, count,
  sentence, bold or faint cross, listed row and hint was right.
- Made the first 99,999 easy cards, 10,000 medium and 2,000 hard with head starts. Only eight, all
  easy, have none, as README.md says. Each took under half a second, and 120 hard ones 11 seconds.
- Printed a card, keys, a pack's sheet and class sets to PDF from Chromium. Each sheet took one page,
  and the sets, a pack's sheet and a key did on Letter paper too. The patterns survive on later pages.
- Used cards from a slow pipe, a named pipe, a link, a file cut short and the set's own folder, and
  lines like `easy 1-4` and `easy 1, 2`, which are refused. A hard or soft link that would have a
  set replace the used file is refused too.
- Used up medium's rows with hard cards. The count of rows left is one that medium can really give.
- Killed a pack and interrupted a class set partway. No card was left without its key, and no file
  was left half written. Also tried `-`, empty and non-UTF-8 paths, and oddly written numbers.

### For the owner to decide
These are beside the seven above.

1. **Should the pages allow for a computer without Arial, Helvetica or Liberation Sans?** With only
   DejaVu fonts, the legend's plain bean covers part of "answers" in the answer sheet's title. On a
   card, "right place" and "wrong place" nearly join, and a line of the instructions comes within
   3 mm of the paper's edge, where a printer may cut it off. The clues and answers are still clear.
2. **Should `class` warn when its list is sent where it does harm?** Both of these exit with 0.
   - `class w2 --easy 2 -n 1 --used u > u`, one `>` short of README.md's example, has the shell empty
     `u` first. The record of earlier weeks is gone, and their cards are given out again. An empty
     used file is allowed, so nothing is said.
   - `class w1 --easy 2 > w1/cards.html`, written as one would for `key`, saves a good set in an
     existing `w1`, but its list is lost, so those cards never reach the used file.
3. **May two runs share a used file at once?** Each reads it before the other adds to it, so they can
   repeat each other's rows without a word. Two runs of `class … --hard 3 -n 1 --used u >> u`, into
   different folders, both gave hard 1 to 3.
4. **Should a level be accepted as the card prints it?** A card says "Easy card 5", but
   `key -l Easy -n 5` is refused, and so is `Easy 5` in a used file. There the message is "line 1 of
   the used file isn't a level and a number", which doesn't point to the capital letter.
