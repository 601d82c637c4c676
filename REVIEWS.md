# Reviews

## 2027-01-07, at 9c1c07e

No bug found.

### For the owner to decide
1. **Some waits don't fold, though the ticket asks for all of them to.** This is the open question
   in NOTES.md. `^^^^ ^^.. .... .... ....` gives panels 3, 4 and 5 at 12 cubits, where the ticket
   asks for panel 3 with ×3. It's so for every wait from 10 to 19 cubits with anything aboard, which
   is a quarter of the pillar. A two-bar wait at a change of pace may not fold either:
   `^^^^ ^^^^ ^..^ .... .... ^^^^` keeps panels 4 and 5, at 20 cubits. The bars do knock
   differently, so one panel's dots would disagree with the sound. Neither the card nor the report
   says why the wait wasn't folded.
2. **A stopped run leaves hidden drafts**, as NOTES.md says. After SIGINT, SIGTERM or SIGKILL the
   old pair was whole, and `.card.svg.draft` and `.sound.wav.draft` stayed until the next run in that
   folder. For the longest ascent, that could be 4 GB that `ls` doesn't show. A kill aimed at the
   moment of replacement left the old sound, no card, and the new pair in the drafts.

### What was tried
- 1,600 random lines, with random baskets and about 2,100 folds, against a separate model in Python.
  About 40% were rescued, from various heights. Every mark, knock, spill, green square, fold and
  panel number on the card matched, as did the report's rows, the "As played" line, the rescue's
  choice of half holds and the sound's length.
- test/agreement.py with 25 random lines in place of 4, which passed.
- Three cards in Chromium: a rescue with an off-beat fold, an empty basket, and ×8,094 with a wide
  hermit. Nothing overlaps or is cut off. The cards in examples/ are the program's own, byte for byte.
- The six-hour limit: a wait that just fits (30 s), one beat more (refused), a rescue that would go
  over (refused), and `--rescue` on 64,779 marks (15 s).
- Odd arguments: empty, repeated and out of range, Unicode spaces, control characters and bytes that
  aren't UTF-8.
- Saving: over links, a dangling link, a hard link and a pipe, through a linked folder, with odd
  drafts in the way, with a write that fails partway, with a full or closed standard output, and six
  runs at once in one folder, ten times over. The card and the sound were never of different ascents.

Not tried: listening by ear, and read-only files, since the review ran as root.

## 2027-01-07, a second look, at 7a4e8a1

No bug found.

### For the owner to decide
1. **A run that fails while replacing the pair has already deleted the old card.** NOTES.md allows
   this "in the moment" of replacement, but it needn't be bad luck. Each of these exited with 1:
   - The folder is shared and sticky (mode 1777), and `sound.wav` is writable but someone else's.
     The old card is gone, the old sound stays, and the new pair is in the drafts. The message,
     `"p/.sound.wav.draft": access is denied`, names the wrong file and doesn't say that the card went.
   - `.card.svg.draft` is deleted during a long run, as by someone tidying up after an earlier one.
     The folder ends with the new sound alone: the old pair and the new card are all gone.

   No card was left beside the wrong sound, and the old line makes its files again.
2. **A caption can promise a quicker swing beside the quickest one.** Panel 4 of
   `^^^^ ^^^^ ^^^^ ^^^/` says "Expect a quicker swing.", and under it "31 cubits up. A swing takes
   1 beat." Both are true, since the swing quickens earlier in that bar, but they read oddly together.

### What was tried
- The program that README.md's `stet release` makes, against the one from before the fold ticket
  (660b1db), on 400 random lines and baskets. Both refused the same 47. For the rest, the sound was
  the same byte for byte, and so were the report's sentences. Each panel but the hermit's was drawn
  as its bar was before, including 714 folds. No sound clipped or was cut off at its end.
- The "As played" lines of the 159 rescues among those. Each gave the same sound, marks, knocks and
  spills, and a second rescue added nothing.
- Captions, on 6,409 panels: the height, tilt, instruction, spilled items and pull to blame fit the
  panel's own staff, and a number is red just where the swing widened.
- Layout, measured in Chromium on about 3,600 panels: no text leaves its panel or overlaps other
  text, and no falling item's badge hides another. I also looked at two and three spills in a panel,
  and at the end of the longest card, which has 8,101 panels. Its run took 93 s.
- File modes, with root's right to ignore them dropped: a read-only card, sound, folder or parent
  fails and changes nothing. Modes survive any umask tried, and a read-only draft is cleared away.
- Changes during a run: the folder moved or removed, either draft removed, and the sound swapped
  for a folder. A run suspended for 150 s finished with the right files, and a second run in its
  folder waited, and then saved its own pair.
- `--rescue` on eleven lines of up to 64,741 marks, lingering at each pace or going up and down the
  pillar. Each took under 3 s before saving.
- About 20 spellings of `--out`, among them `..`, spaces, a newline, a file and an option's name.

Not tried: listening by ear, and any SVG viewer but Chromium.
