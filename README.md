# Lunch Up the Pillar

A rhythm notation made of rope pulls, which turns a hermit's rising lunch basket into a piece of
music and a safety card score.

![The safety card for the near disaster](examples/near-disaster.svg)

## Running it

Build it with `stet release -o out/lunch`. Then:

    out/lunch --example safe
    out/lunch --example near-disaster --out near-disaster
    out/lunch '/ / ^ .'                      # a steady groove, which loses the jar and the dates
    out/lunch '/ ,' --basket bread,jar       # a syncopated one, which loses nothing

Each run prints what happened, and saves `card.svg` and `sound.wav` in the folder `ascent`, or the
one that `--out` names, replacing any that are there. `--basket` takes any of `bread`, `dates` and
`jar`, or `nothing`, and packs all three by default. The exit code is 0 even if lunch spills, 2 for
a mistake in the command, and 1 if the files can't be saved.

The cards for [the safe ascent](examples/safe.svg) and
[the near disaster](examples/near-disaster.svg) are in examples/.

## Writing a line

| Mark | Name | Beats | What it does | What you hear |
|-|-|-|-|-|
| `/` | haul | 1 | Raises the basket a cubit, and tugs at the swing | A creak |
| `^` | heave | 1 | Raises it two, and tugs three times as hard | A long groan |
| `.` | hold | 1 | Waits | A rest |
| `,` | half hold | ½ | Moves what follows off the beat, or back on | A short rest |
| `v` | slip | 1 | Drops it a cubit, and calms the swing by a haul's worth | A falling rasp |

Put the line in quotes. Spaces and `|` are ignored. The pillar is 40 cubits high, and your line
repeats until the basket gets there.

| Cubits up | A swing takes | A haul tugs by |
|-|-|-|
| 0 to 9 | 4 beats | 1° |
| 10 to 19 | 3 beats | 1° |
| 20 to 29 | 2 beats | 2° |
| 30 and above | 1 beat | 6° |

The basket moves one way for the first half of each swing, and back for the second. A pull widens
the swing if the basket is moving with it, and works against the swing if not. Near the top, every
pull on the beat tugs the same way, and so does every pull off it, so trade one for the other.

| Item | Spills past | Its knocks in each swing | What you hear |
|-|-|-|-|
| bread | 65° | `x...x...` | A thud |
| dates | 40° | `.x.x..x.` | A rattle |
| jar | 20° | `..x....x` | A ring of clay |

Each panel of the card is a bar of four beats. Beneath it are your marks, the swing after each, and
a dot for every knock. A spill puts a red ring around the pull to blame.

## What's proved, and what's tested

Proved, for every line that the program accepts:
- The marks are played as they're written, and nothing else changes the swing's width. A pull that
  matches the swing widens it, up to 75°, and only a pull ever does.
- An item spills if, and only if, it was packed and the swing passes its limit. The blame falls on
  the first pull to take it there.
- A line with no half hold never delivers the jar.
- In the score, which is the list of cues that both files are made from, a spill comes at the moment
  of the pull to blame. An item never knocks from then on, or if it wasn't packed.
- The rope's note never falls with height, and is higher two cubits up. A greater height never
  calls for a slower swing.

Only tested:
- Reading the line and the basket, and that the score leaves out no mark, spill or knock.
- That the card and the sound follow the score, and so agree. test/agreement.py reads real cards,
  and listens in the real sound for each mark, knock and spill.
- When in each swing a pull matches it, against a plain model. The knocks' patterns and their
  quickening, and the pitches that are really heard.
- That syncopating can save the jar, that a line gives the same files each time, and that the hermit
  is grateful for each of the eight baskets that can arrive.
- That a failure or a second run never leaves a card beside another ascent's sound.
- The longest ascent, by slow/longest.py.

Indexes and arithmetic that the compiler doesn't prove safe are checked at run time.
