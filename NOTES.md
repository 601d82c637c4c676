# Notes

## Open questions about the spec
None.

## Rules that must always hold
1. The card and the sound agree: each mark, knock and spill is on the same beat in both. What has
   spilled, or was never packed, is not heard.
2. Only my rhythm spills anything, and each spill is blamed on the pull that first swung the basket
   too wide. The same line always gives the same ascent.
3. A pull that matches the swing widens it. Staying on the beat all the way up loses the jar, and
   syncopating can save it.
4. The higher the basket, the higher the rope's note and the quicker the swing.
5. The hermit gives thanks for whatever arrives, even an empty basket, and blames nobody.
6. A rescue keeps all my played marks, in order, and adds the fewest half holds with which
   everything arrives that's aboard when it's allowed to begin.
7. The "As played" line, given back with the same basket and no `--rescue`, makes the very same
   sound, and a card with the same marks, knocks and spills.
8. The card and the report have the same folds. Like the sound, they count every bar of the ascent
   exactly once.
9. However a save ends, even by a kill or a power cut, a card is never beside another ascent's
   sound. A save that fails leaves my old card and sound as they were, or tells me where they are.
   One that fails or that I interrupt leaves nothing hidden that it could put back or remove.
10. What a caption says of the swing agrees with the small print beneath it.

## Other rules

### The ascent
- A pull against the swing that's stronger than the swing starts it the other way. Holding doesn't
  calm the swing.
- A slip on the ground takes its beat and goes nowhere. A slip on to the ground stills the basket.
- The pull that brings the basket to the top can still spill something. Marks that are left over
  aren't played or drawn, and the report counts them.
- An ascent, rescued or not, is within six hours if its last mark begins within them. A line that
  takes longer to show that it never arrives is refused as too long.
- The near disaster loses the jar, and saves the rest at the last moment.

### The sound
- The tempo is 90 beats a minute. The sound is 16-bit stereo at 48 kHz.
- The rope climbs a scale of 22 notes over 41 heights, so neighboring cubits may share one.
- A hanging basket knocks softly even at 0°. It's quiet on the ground, and from the pull that brings
  it to the top.
- A wider swing knocks harder, and carries the knocks further from ear to ear. The jar rings a fifth
  higher in the second half of a swing.
- A spill begins with that item's own sound, on the pull to blame, and lands a beat later.
- In a closing bar, the bread, dates and jar that arrived knock once each on beats 1, 2 and 3, and
  the hermit hums an amen on beat 4.

### The card and the report
- A panel's close-up has the basket's true tilt. On the rope, a wide swing is drawn narrower to fit.
- The close-up's green spans the limit of the item that spills there, or else of the next to go. The
  arrows' tips leave it only in a spill.
- A caption speaks of the swing only if some mark in its bar leaves the basket high enough for a
  quicker one, and nothing more pressing has to be said. It's "Expect a quicker swing." if the bar
  ends high enough for a quicker swing than the small print gives. Otherwise it's "The swing is
  quicker now." if the small print's is quicker than the one on the bar's first beat, and else the
  plain instruction to haul or heave.
- The hermit's panel fills the rest of its row, with its caption and staff beneath him.
- Counts of unplayed marks, added half holds and folded bars have commas, as in "4,954 half holds"
  and "×1,000". The numbers of panels, marks and rounds don't.

### A rescue
- If nothing is aboard when a rescue may begin, or the mark that reaches `--from` also reaches the
  top, the rescue adds nothing.
- An added half hold belongs to the panel in which it's played, even if the mark that it comes
  before is in the next.
- Half holds that I wrote count as my own marks, and not as added ones.

### Options and saving
- In `--basket`, `water` also means the jar. Naming an item twice is refused, and so is giving an
  option twice.
- The card and the sound keep their permissions when they're replaced. If either is a link, a folder
  or read-only, the run fails and changes nothing.
- If the folder itself can't be made, opened or locked, the message names both files.
- A run that has saved the new pair exits with 0, even if it couldn't then remove the old files.
- A run that's stopped while saving prints no report, even if the new pair is in place. A signal
  that the run was started to ignore, as under `nohup`, is ignored while it saves too.
