# Reviews

## 2027-01-07, at 9c1c07e

No bug found.

### For the owner to decide
1. **Some waits don't fold, though the ticket asks for all of them to.** This is the open question
   in NOTES.md. `^^^^ ^^.. .... .... ....` gives panels 3, 4 and 5 at 12 cubits, where the ticket
   asks for panel 3 with ×3. It's so for every wait from 10 to 19 cubits with anything aboard, which
   is a quarter of the pillar. A two-bar wait at a change of pace may not fold either:
   `^^^^ ^^^^ ^..^ .... .... ^^^^` keeps panels 4 and 5, at 20 cubits. The bars do knock
   differently, so one panel's dots would disagree with the sound. Neither the card nor the report
   says why the wait wasn't folded.
2. **A stopped run leaves hidden drafts**, as NOTES.md says. After SIGINT, SIGTERM or SIGKILL the
   old pair was whole, and `.card.svg.draft` and `.sound.wav.draft` stayed until the next run in that
   folder. For the longest ascent, that could be 4 GB that `ls` doesn't show. A kill aimed at the
   moment of replacement left the old sound, no card, and the new pair in the drafts.

### What was tried
- 1,600 random lines, with random baskets and about 2,100 folds, against a separate model in Python.
  About 40% were rescued, from various heights. Every mark, knock, spill, green square, fold and
  panel number on the card matched, as did the report's rows, the "As played" line, the rescue's
  choice of half holds and the sound's length.
- test/agreement.py with 25 random lines in place of 4, which passed.
- Three cards in Chromium: a rescue with an off-beat fold, an empty basket, and ×8,094 with a wide
  hermit. Nothing overlaps or is cut off. The cards in examples/ are the program's own, byte for byte.
- The six-hour limit: a wait that just fits (30 s), one beat more (refused), a rescue that would go
  over (refused), and `--rescue` on 64,779 marks (15 s).
- Odd arguments: empty, repeated and out of range, Unicode spaces, control characters and bytes that
  aren't UTF-8.
- Saving: over links, a dangling link, a hard link and a pipe, through a linked folder, with odd
  drafts in the way, with a write that fails partway, with a full or closed standard output, and six
  runs at once in one folder, ten times over. The card and the sound were never of different ascents.

Not tried: listening by ear, and read-only files, since the review ran as root.
