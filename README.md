# Lunch Up the Pillar

In ancient Syria a hermit lives on top of a pillar, and a novice on the ground hauls his lunch up to
him in a basket. This command lets you write the novice's pulls as a rhythm. It turns them into a
piece of music, and into a safety card that serves as the score.

The rhythm matters because the basket swings, quicker the higher it gets, and pulls that match the
swing widen it. A steady groove becomes dangerous near the top, so you have to syncopate to save the
water jar. Whatever spills drops out of the music, and the card rings the pull to blame. The hermit
is grateful for whatever arrives.

![The safety card for the near disaster](examples/near-disaster.svg)

## Running it

Build the program, and give it a line of marks. This one is two hauls, a heave and a hold:

    stet release -o out/lunch
    out/lunch '/ / ^ .'

The second command prints this report:

    Packed: bread, dates and jar.

    panel  marks            cubits  widest swing
        1  / / ^ .               4   2°
        2  / / ^ .               8   2°
        3  / / ^ .              12   3°
        4  / / ^ .              16   4°
        5  / / ^ .              20   4°
        6  / / ^ .              24   6°
        7  / / ^ .              28  12°
        8  / / ^ .              32  18°
        9  / / ^ .              36  12°
       10  / / ^                40  42°
           ! The haul on beat 2 spills the jar: 24° is past 20°. It's mark 2 of your line, on round 10.
           ! The heave on beat 3 spills the dates: 42° is past 40°. It's mark 3 of your line, on round 10.

    Your line was repeated until the basket arrived.
    Arrived: bread.
    The hermit says: "Bread. Thank you. There is enough to share with the sparrows."
    Saved card.svg and sound.wav in ascent.

Open `ascent/card.svg` to see the card, and play `ascent/sound.wav` to hear the music. Then try
these:

    out/lunch '/ ,' --basket bread,jar       # a syncopated groove, which loses nothing
    out/lunch --example safe
    out/lunch --example near-disaster --out near-disaster

`--basket` takes any of `bread`, `dates` and `jar`, or `nothing`, and packs all three by default.
`--out` names a folder to use in place of `ascent`. A run replaces any card and sound that are
already in its folder. The cards for [the safe ascent](examples/safe.svg) and
[the near disaster](examples/near-disaster.svg) are in examples/.

The exit code is 0 even if lunch spills, 2 for a mistake in the command, and 1 if the files can't be
saved. If they're saved but the report can't be printed, it's 101, or 141 for a closed pipe.

## Writing a line

A line is made of these five marks. Put it in quotes, and use spaces and `|` as you like, since
they're ignored.

| Mark | Name | Beats | What it does | What you hear |
|-|-|-|-|-|
| `/` | haul | 1 | Raises the basket a cubit, and tugs at the swing | A creak |
| `^` | heave | 1 | Raises it two, and tugs three times as hard | A long groan |
| `.` | hold | 1 | Waits | A rest |
| `,` | half hold | ½ | Moves what follows off the beat, or back on | A short rest |
| `v` | slip | 1 | Drops it a cubit, and calms the swing by a haul's worth | A falling rasp |

The pillar is 40 cubits high, and your line repeats until the basket gets there. A line is refused
if it would never arrive, or would take over six hours, since a WAV file can hold little more.

The swing quickens as the basket rises, though each swing finishes at the pace that it began with.

| Cubits up | A swing takes | A haul tugs by |
|-|-|-|
| 0 to 9 | 4 beats | 1° |
| 10 to 19 | 3 beats | 1° |
| 20 to 29 | 2 beats | 2° |
| 30 and above | 1 beat | 6° |

The basket moves one way for the first half of each swing, and back for the second. A pull widens
the swing, up to 75°, if the basket is moving with it, and works against the swing if not. Near the
top, every pull on the beat tugs the same way, and so does every pull off it, so trade one for the
other.

Each item knocks out its own pattern until the swing spills it. What's in the basket has no effect
on the swing.

| Item | Spills past | Its knocks in each swing | What you hear |
|-|-|-|-|
| bread | 65° | `x...x...` | A thud |
| dates | 40° | `.x.x..x.` | A rattle |
| jar | 20° | `..x....x` | A ring of clay |

Each panel of the card is a bar of four beats, or a folded wait. Beneath it are your marks, the
swing after each, and a dot for every knock. A spill puts a red ring around the pull to blame.

## Long waits

A waiting bar has four holds and nothing else, on the beat or off it. Two or more in a row are
folded into one panel of the card, and one row of the report, with a count of the times it's played.
Panels keep their bar's number, and the sound has every bar. This line waits for three bars:

    out/lunch '^... .... .... .... ^^^^ ^^^^ ^^^^ ^^^^ ^^^'

Here is an excerpt from its report, with just the first three rows of the table:

    panel  marks            cubits  widest swing
        1  ^ . . .               2   3°
        2  . . . . ×3            2   3°
        5  ^ ^ ^ ^              10   9°

Bars fold only if the same items knock at the same moments in each, so that the dots are always the
knocks that you hear. From 10 to 19 cubits a swing takes three beats and knocks differently from bar
to bar, so a wait there folds only if the basket is empty. A wait's first bar may also stand alone
while the swing changes pace.

## Rescuing a groove

If your line spills something, `--rescue` syncopates it for you. It takes your marks as they'd be
played to the top, repeats written out, and puts the fewest half holds before them that bring
everything packed to the hermit. Among equally few, it puts the first as late as it can, then the
second, and so on.

    out/lunch '/ / ^ .' --rescue             # one half hold, in the last bar, saves everything
    out/lunch '^' --rescue --from 30         # five, with the groove left alone up to 30 cubits
    out/lunch --example near-disaster --rescue

With `--from CUBITS`, from 0 to 39, nothing is added until after the mark that first takes the
basket that high. What has spilled by then stays spilled, and the rest is saved. The default, 0,
allows every place.

The report says where in your line each half hold goes, and has an "As played" line that you can
copy and go on composing with. The card and the sound are those of the rescued ascent, and on the
card each added half hold is in a green square. A rescue that would take the ascent over six hours
is refused, with exit code 2.

## When a save goes wrong

A run either saves the whole new pair, or exits with 1 and leaves your old files as they were, with
nothing hidden beside them. The message names the file that couldn't be saved.

After Ctrl-C, SIGTERM or SIGHUP, the folder has the old files or the whole new pair, and nothing
hidden from that run, which ends by that signal. It stops as soon as the disk has finished what it
was already asked to do, and a second Ctrl-C doesn't cut the clearing up short.

These promises have limits:

- If a second failure keeps the old files from being put back, the message says where they are:
  `.card.svg.aside` and `.sound.wav.aside`, or `.card.svg.alone` for a card that had no sound.
- Any other kill, such as SIGKILL, or a power cut may leave a half-done save: hidden drafts, old
  files under those names, or a sound with no card. It never leaves a card beside another ascent's
  sound.
- If the disk won't let a hidden file be removed, the run says where it is.

The next run in that folder begins by clearing up. It removes the drafts, and if there's no
`card.svg` it puts the old files back. If there is one, it removes them.

## What's proved, and what's tested

You can rely on the rules of the ascent. For every line that the program accepts, it's proved that
an item spills only if the swing passes its limit, that the right pull gets the blame, and that the
card and the sound are given the same score, which is a list of what happens and when. A rescue is
proved to add the fewest half holds.

The proofs have limits:

- What the card shows, what the report says, what's heard in the WAV file and how the files are
  saved are only tested. So it's tests that show that the finished card and sound agree.
- The proofs take some definitions on trust from the code: which sign is which mark, whether a
  basket has an item, the items' limits and patterns, how wide a swing is, how hard a pull tugs, and
  when in each swing it matches. Tests compare those with plain models.
- Indexes and arithmetic that the compiler doesn't prove safe are checked at run time.

These things are proved:

- **The line.** Its marks are read as they're written. A readable line is accepted if, and only if,
  it arrives within six hours, and one that's refused as never arriving really never would.
- **The ascent.** The marks are played in order, and move the basket as "Writing a line" says. Only
  a pull widens the swing. A packed item spills if, and only if, the swing passes its limit, and the
  first pull to take it there is blamed. A line with no half hold never delivers the jar.
- **The score.** It has each mark and spill once, at its own moment, and ends with the hermit's
  thanks. An item knocks only to its pattern while it hangs in the basket, and once if it arrives.
- **The folds.** The panels count each bar once, and fold just the waiting bars that are alike.
  Cutting the score into bars is only tested.
- **The choice of sounds and captions.** The sound chosen for a mark, a knock or a spill is that
  mark's or that item's, and only holds and half holds get none. The note chosen for the rope never
  falls with height. The two captions about a quicker swing are chosen only when they're true of the
  moment that the panel shows.
- **A rescue.** It keeps your marks in order, and saves all that's aboard when `--from` lets it
  begin. No rescue could do that with fewer half holds, or with as few that come later. The marks
  that it plays make the same ascent if they're given back as a line. It's refused only if every
  rescue would be too long. That its search finishes, in seconds at most, is only tested.

The compiler also checks that the ascent, the score and both files are made without a clock, the
machine's random numbers or any other outside input.

Tests check the rest:

- test/agreement.py reads the real cards for twelve lines, and listens in the real sounds for each
  mark, knock and spill.
- Other tests read back the card's notation, pictures and captions, follow the report to each pull
  to blame, and measure the notes and knocks. They also cover the options, the "As played" line, the
  hermit's thanks, and that syncopating can save the jar.
- Saving is tried on a fake disk, with each call failing, each two failing, and the power cut at
  each change. It's also tried with two runs at once and with a signal at each step.
  test/stopping.py sends real signals, and test/sticky.sh uses a real shared folder if it's run as
  root.
- slow/longest.py plays the longest ascent. It takes over a minute, so `stet test` leaves it out.

`stet prove --thorough` checks the proofs, and `stet test --thorough --scripts` runs the tests.
[NOTES.md](NOTES.md) has the rules that must always hold, and the finer points that aren't here.
