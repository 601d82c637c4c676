// Whole reports of ascents that have no wait and no rescue.
import server/scenarios { CommandResult, run_command }
import ../main { with_tool }

test "it reports each panel, each spill and what arrived" with scenarios {
  with_tool(() => {
    expect run_command("^ -b bread,jar") == CommandResult {
      stdout: """
        Packed: bread and jar.

        panel  marks            cubits  widest swing
            1  ^ ^ ^ ^               8   6°
            2  ^ ^ ^ ^              16   6°
            3  ^ ^ ^ ^              24   9°
            4  ^ ^ ^ ^              32  21°
               ! The heave on beat 4 spills the jar: 21° is past 20°. It's mark 1 of your line, on round 16.
            5  ^ ^ ^ ^              40  75°
               ! The heave on beat 3 spills the bread: 75° is past 65°. It's mark 1 of your line, on round 19.

        Your line was repeated until the basket arrived.
        Arrived: nothing.
        The hermit says: "A well-made basket. Thank you. It is good to be thought of."
        Saved card.svg and sound.wav in ascent.

        """,
    }
  })
}

test "the safe example brings everything" with scenarios {
  with_tool(() => {
    arguments = "--example safe"
    expect run_command(arguments) == CommandResult {
      stdout: """
        Packed: bread, dates and jar.

        panel  marks            cubits  widest swing
            1  / . / .               2   1°
            2  / / ^ .               6   2°
            3  / / ^ .              10   2°
            4  ^ . / /              14   1°
            5  / . / ^              18   6°
            6  ^ . / /              22   3°
            7  / / ^ .              26   3°
            8  / / ^ .              30   9°
            9  / , / , /            33   9°
           10  , / , ^ .            36   9°
           11  , ^ , / /            40   9°

        Arrived: bread, dates and jar.
        The hermit says: "Bread, dates and water. Thank you. Kings have dined on less."
        Saved card.svg and sound.wav in ascent.

        """,
    }
  })
}

test "a spill off the beat is placed on its half beat" with scenarios {
  with_tool(() => {
    arguments = "'^ ^ | , / /' --basket 'water, dates' --out a/b"
    expect run_command(arguments) == CommandResult {
      stdout: """
        Packed: dates and jar.

        panel  marks            cubits  widest swing
            1  ^ ^ , / /             6   6°
            2  ^ ^ , /              11  10°
            3  / ^ ^ , /            17  13°
            4  / ^ ^ ,              22  13°
            5  / / ^ ^              28  19°
            6  , / / ^ ^            34  23°
               ! The heave on beat 4½ spills the jar: 23° is past 20°. It's mark 2 of your line, on round 6.
            7  , / / ^              38  23°
            8  ^                    40  25°

        Your line was repeated until the basket arrived.
        Arrived: dates.
        The hermit says: "Dates. Thank you. I shall make each one last."
        Saved card.svg and sound.wav in a/b.

        """,
    }
  })
}
