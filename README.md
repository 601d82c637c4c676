# Lunch Up the Pillar

A rhythm notation made of rope pulls, which turns a hermit's rising lunch basket into a piece of
music and a safety card score.

![The safety card for the near disaster](examples/near-disaster.svg)

## Running it

Build it with `stet release -o out/lunch`. Then:

    out/lunch --example safe
    out/lunch --example near-disaster --out near-disaster
    out/lunch '/ / ^ .'                      # a steady groove, which loses the jar and the dates
    out/lunch '/ ,' --basket bread,jar       # a syncopated one, which loses nothing

Each run prints what happened, and saves `card.svg` and `sound.wav` in the folder `ascent`, or the
one that `--out` names, replacing any that are there. `--basket` takes any of `bread`, `dates` and
`jar`, or `nothing`, and packs all three by default. The exit code is 0 even if lunch spills, 2 for
a mistake in the command, and 1 if the files can't be saved. If they're saved but the report can't
be printed, it's 101, or 141 for a closed pipe.

The cards for [the safe ascent](examples/safe.svg) and
[the near disaster](examples/near-disaster.svg) are in examples/.

## When a save goes wrong

A run either saves the whole new pair, or exits with 1 and leaves your old files as they were, with
nothing hidden beside them. The message names the file that couldn't be saved.

After Ctrl-C, SIGTERM or SIGHUP, the folder has the old files or the whole new pair, and nothing
hidden from that run, which ends by that signal. It stops as soon as the disk has finished what it
was already asked to do, and a second Ctrl-C doesn't cut the clearing up short.

There are limits:

- If a second failure keeps the old files from being put back, the message says where they are:
  `.card.svg.aside` and `.sound.wav.aside`, or `.card.svg.alone` for a card that had no sound.
- Any other kill, such as SIGKILL, or a power cut may leave a half-done save: hidden drafts, old
  files under those names, or a sound with no card. It never leaves a card beside another ascent's
  sound.
- If the disk won't let a hidden file be removed, the run says where it is.

The next run in that folder begins by clearing up. It removes the drafts, and if there's no
`card.svg` it puts the old files back. If there is one, it removes them.

## Writing a line

| Mark | Name | Beats | What it does | What you hear |
|-|-|-|-|-|
| `/` | haul | 1 | Raises the basket a cubit, and tugs at the swing | A creak |
| `^` | heave | 1 | Raises it two, and tugs three times as hard | A long groan |
| `.` | hold | 1 | Waits | A rest |
| `,` | half hold | ½ | Moves what follows off the beat, or back on | A short rest |
| `v` | slip | 1 | Drops it a cubit, and calms the swing by a haul's worth | A falling rasp |

Put the line in quotes. Spaces and `|` are ignored. The pillar is 40 cubits high, and your line
repeats until the basket gets there.

| Cubits up | A swing takes | A haul tugs by |
|-|-|-|
| 0 to 9 | 4 beats | 1° |
| 10 to 19 | 3 beats | 1° |
| 20 to 29 | 2 beats | 2° |
| 30 and above | 1 beat | 6° |

The basket moves one way for the first half of each swing, and back for the second. A pull widens
the swing if the basket is moving with it, and works against the swing if not. Near the top, every
pull on the beat tugs the same way, and so does every pull off it, so trade one for the other.

| Item | Spills past | Its knocks in each swing | What you hear |
|-|-|-|-|
| bread | 65° | `x...x...` | A thud |
| dates | 40° | `.x.x..x.` | A rattle |
| jar | 20° | `..x....x` | A ring of clay |

Each panel of the card is a bar of four beats, or a folded wait. Beneath it are your marks, the
swing after each, and a dot for every knock. A spill puts a red ring around the pull to blame.

## Long waits

A waiting bar has four holds and nothing else, on the beat or off it. Two or more in a row are
folded into one panel of the card, and one row of the report, with a count of the times it's played.
Panels keep their bar's number, and the sound has every bar.

    out/lunch '^... .... .... .... ^^^^ ^^^^ ^^^^ ^^^^ ^^^'

    panel  marks            cubits  widest swing
        1  ^ . . .               2   3°
        2  . . . . ×3            2   3°
        5  ^ ^ ^ ^              10   9°

Bars fold only if they knock alike, so that the dots are always the knocks that you hear. From 10 to
19 cubits a swing takes three beats and knocks differently from bar to bar, so a wait there folds
only if the basket is empty. And a wait's first bar may stand alone while the swing changes pace.

## Rescuing a groove

    out/lunch '/ / ^ .' --rescue             # one half hold, in the last bar, saves everything
    out/lunch '^' --rescue --from 30         # five, with the groove left alone up to 30 cubits
    out/lunch --example near-disaster --rescue

`--rescue` takes your marks as they'd be played to the top, repeats written out, and puts the fewest
half holds before them that bring everything packed to the hermit. Among equally few, it puts the
first as late as it can, then the second, and so on.

With `--from CUBITS`, from 0 to 39, nothing is added until after the mark that first takes the
basket that high. What has spilled by then stays spilled, and the rest is saved. The default, 0,
allows every place.

The report says where in your line each half hold goes, and has an "As played" line that you can
copy and go on composing with. The card and the sound are those of the rescued ascent, and on the
card each added half hold is in a green square. A rescue that would take the ascent over six hours
is refused, with exit code 2.

## What's proved, and what's tested

Proved, for every line:
- Its marks are read as they're written. It's refused as unreadable only if it has no marks, or has
  something other than marks, spaces and `|`.
- A readable line is accepted if, and only if, it brings the basket up within six hours. One that's
  refused as never arriving really never would. Deciding that always ends, and never crashes.

Proved, for every line that the program accepts (with `--rescue`, that's the line as played):
- The marks are played in order, from a still basket on the ground, each beginning as the last one
  ends, until the first that reaches the top. Nothing else changes the height or the swing's width,
  and what's packed has no say.
- Each mark moves the basket as the table says. A pull that matches the swing widens it, up to 75°,
  and only a pull ever does. A swing keeps its pace to its end, and the next takes the pace of its
  height, which is never slower for a greater height.
- An item spills if, and only if, it was packed and the swing passes its limit. The blame falls on
  the first pull to take it there.
- A line with no half hold never delivers the jar.
- The card and the sound are given the same score: a list of what happens, in order of time. It has
  each mark once, at its own moment, and each spill once, at the moment of the pull to blame. It
  ends with the hermit's thanks.
- In the score, an item knocks to its pattern while the basket hangs, and once more in the closing
  bar if it arrives. There are no other knocks, so none after it spills, or if it wasn't packed.
- The panels count each bar once, in order. Waiting bars in a row are folded if, and only if, they
  have the same marks and knocks at the same moments. No other bar is folded. Cutting the score into
  bars is only tested.
- The sound chosen for a mark is that mark's, at the height that it reached, and the sound chosen
  for a knock or a spill is that item's. Only holds and half holds get none.
- The note chosen for the rope never falls with height, and is higher two cubits up.
- The caption chosen for a bar expects a quicker swing only if the bar ends high enough for one
  quicker than at the moment that its panel shows. It says that the swing is quicker now only if
  it's quicker at that moment than at the bar's first mark.

Proved, for every rescue that the search finishes:
- It keeps all your played marks, in order, and adds only half holds, and only where `--from`
  allows. All that's aboard when it may begin arrives. Whatever spilled earlier is still blamed on
  the same mark.
- No rescue could do that with fewer half holds. Among equally few, it puts the first as late as it
  can, then the second, and so on.
- The marks that it plays, taken as a line with the same basket, make the very same ascent, and so
  the same score. Printing them as the "As played" line is only tested.
- It's refused as too long only if every rescue would take the ascent over six hours.

The proofs stop at the score, its folds, the choice of sounds and those two captions. None is about
what the card shows, what the report says, what's heard in the WAV file or how the files are saved.
They also take some definitions on trust from the code: which sign is which mark, whether a basket
has an item, the items' limits and patterns, how wide a swing is, how hard a pull tugs, and when in
each swing it matches. The compiler checks that the ascent, the score and both files are made
without a clock, the machine's random numbers or any other outside input.

Only tested:
- Those definitions, against plain models of the spills and the knocks.
- That the card and the sound follow the score, and so agree. test/agreement.py reads real cards for
  twelve lines, and listens in the real sound for each mark, knock and spill, an item at a time. It
  then checks that the full basket's sound is the sum of those, but for the odd rounded-off peak. One
  is a rescue's line as played, which has to give the rescue's own sound, marks, knocks and spills.
- That the card has each dot and cross on the right item's line, rings the pull to blame, and shows
  the right items aboard, falling and on the ground. The report leads to the same pull.
- That the card and the report show the same folds, with the right numbers and counts, and that
  only a card with a fold explains the sign. The folds are also compared with a plain model's.
- That the captions about the swing are given when they're due, and agree with the small print.
- That the hermit's caption and staff are beneath him.
- That the basket is drawn at its height and tilt, that neither it nor a falling item is hidden, and
  that the red arrows leave the green only in a spill.
- What's really heard: the note of a haul, a heave and a slip at every height, which item knocks or
  lands, how hard, and in which ear. No item is heard in another's knock or spill.
- Reading the basket and the rest of the command line.
- That syncopating can save the jar, that a line gives the same files each time, and that the hermit
  is grateful for each of the eight baskets that can arrive.
- That a failed save keeps the old files or says where they are, leaves nothing else hidden unless
  it says so, and never leaves a card beside another ascent's sound. The tests fail each call to a
  fake disk, and each two, cut the power at each change, and run two saves at once. test/sticky.sh
  tries a real shared folder, if it's run as root.
- That a signal at any step of a save leaves one whole pair and nothing hidden. test/stopping.py
  also stops a real run while it searches, writes, waits for another run or can't print.
- That the search for a rescue finishes, and takes seconds at most on the longest line. Its answers
  are also compared with two plain models'.
- What the report says of a rescue, that just the added half holds are in green squares, that the
  key explains them only if there are any, and that adding nothing leaves both files as they'd be.
- The longest ascent, by slow/longest.py, which `stet test` doesn't run.

Indexes and arithmetic that the compiler doesn't prove safe are checked at run time.
