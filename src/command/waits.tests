// Whole reports of ascents with a wait, which may or may not fold.
import server/scenarios { CommandResult, run_command }
import ../main { with_tool }

test "a long wait has one row, and the next has its own bar's number" with scenarios {
  with_tool(() => {
    arguments = "^...|....|....|....|^^^^|^^^^|^^^^|^^^^|^^^"
    expect run_command(arguments) == CommandResult {
      stdout: """
        Packed: bread, dates and jar.

        panel  marks            cubits  widest swing
            1  ^ . . .               2   3°
            2  . . . . ×3            2   3°
            5  ^ ^ ^ ^              10   9°
            6  ^ ^ ^ ^              18   9°
            7  ^ ^ ^ ^              26  15°
            8  ^ ^ ^ ^              34  45°
               ! The heave on beat 3 spills the jar: 27° is past 20°. It's mark 31 of your line.
               ! The heave on beat 4 spills the dates: 45° is past 40°. It's mark 32 of your line.
            9  ^ ^ ^                40  75°
               ! The heave on beat 2 spills the bread: 75° is past 65°. It's mark 34 of your line.

        Arrived: nothing.
        The hermit says: "A well-made basket. Thank you. It is good to be thought of."
        Saved card.svg and sound.wav in ascent.

        """,
    }
  })
}

test "a wait on the ground folds, however long it is" with scenarios {
  with_tool(() => {
    arguments = "....|....|....|....|....|....|....|....|....|....|....|....|//^.|//^.|//^.|//^.|//^.|//^.|//^.|//^.|//^.|/,/^"
    expect run_command(arguments) == CommandResult {
      stdout: """
        Packed: bread, dates and jar.

        panel  marks            cubits  widest swing
            1  . . . . ×12           0   0°
           13  / / ^ .               4   2°
           14  / / ^ .               8   2°
           15  / / ^ .              12   3°
           16  / / ^ .              16   4°
           17  / / ^ .              20   4°
           18  / / ^ .              24   6°
           19  / / ^ .              28  12°
           20  / / ^ .              32  18°
           21  / / ^ .              36  12°
           22  / , / ^              40  18°

        Arrived: bread, dates and jar.
        The hermit says: "Bread, dates and water. Thank you. Kings have dined on less."
        Saved card.svg and sound.wav in ascent.

        """,
    }
  })
}

test "a wait off the beat folds" with scenarios {
  with_tool(() => {
    arguments = "^^^^|^^^^|^^^^|^^^^|^,...|....|....|.^^^"
    expect run_command(arguments) == CommandResult {
      stdout: """
        Packed: bread, dates and jar.

        panel  marks            cubits  widest swing
            1  ^ ^ ^ ^               8   6°
            2  ^ ^ ^ ^              16   6°
            3  ^ ^ ^ ^              24   9°
            4  ^ ^ ^ ^              32  21°
               ! The heave on beat 4 spills the jar: 21° is past 20°. It's mark 16 of your line.
            5  ^ , . . .            34  39°
            6  . . . . ×2           34  39°
            8  . ^ ^ ^              40  39°

        Arrived: bread and dates.
        The hermit says: "Bread and dates. Thank you. For water, there is the dew."
        Saved card.svg and sound.wav in ascent.

        """,
    }
  })
}

test "a wait folds across the start of a new round" with scenarios {
  with_tool(() => {
    arguments = "....|^^^^|^^^^|^^^.|...."
    expect run_command(arguments) == CommandResult {
      stdout: """
        Packed: bread, dates and jar.

        panel  marks            cubits  widest swing
            1  . . . .               0   0°
            2  ^ ^ ^ ^               8   6°
            3  ^ ^ ^ ^              16   6°
            4  ^ ^ ^ .              22   6°
            5  . . . . ×2           22   3°
            7  ^ ^ ^ ^              30   3°
            8  ^ ^ ^ ^              38  51°
               ! The heave on beat 3 spills the jar: 33° is past 20°. It's mark 11 of your line, on round 2.
               ! The heave on beat 4 spills the dates: 51° is past 40°. It's mark 12 of your line, on round 2.
            9  ^                    40  69°
               ! The heave on beat 1 spills the bread: 69° is past 65°. It's mark 13 of your line, on round 2.

        Your line was repeated until the basket arrived.
        Arrived: nothing.
        The hermit says: "A well-made basket. Thank you. It is good to be thought of."
        Saved card.svg and sound.wav in ascent.

        """,
    }
  })
}

test "a lone waiting bar has its own row" with scenarios {
  with_tool(() => {
    arguments = "^^..|....|..^^|....|^^^^|^^^^|^^^^|^^^^"
    expect run_command(arguments) == CommandResult {
      stdout: """
        Packed: bread, dates and jar.

        panel  marks            cubits  widest swing
            1  ^ ^ . .               4   6°
            2  . . . .               4   6°
            3  . . ^ ^               8   6°
            4  . . . .               8   0°
            5  ^ ^ ^ ^              16   6°
            6  ^ ^ ^ ^              24   9°
            7  ^ ^ ^ ^              32  21°
               ! The heave on beat 4 spills the jar: 21° is past 20°. It's mark 28 of your line.
            8  ^ ^ ^ ^              40  75°
               ! The heave on beat 2 spills the dates: 57° is past 40°. It's mark 30 of your line.
               ! The heave on beat 3 spills the bread: 75° is past 65°. It's mark 31 of your line.

        Arrived: nothing.
        The hermit says: "A well-made basket. Thank you. It is good to be thought of."
        Saved card.svg and sound.wav in ascent.

        """,
    }
  })
}

test "a bar with a half hold isn't part of a wait" with scenarios {
  with_tool(() => {
    arguments = "^^^^|....|....|,....|....|....|....|,,,,,,,|,,,,,,,,|,,,,,,,,|^^^^|^^^^|^^^^|^^^^ --basket bread,dates"
    expect run_command(arguments) == CommandResult {
      stdout: """
        Packed: bread and dates.

        panel  marks            cubits  widest swing
            1  ^ ^ ^ ^               8   6°
            2  . . . . ×2            8   0°
            4  , . . . .             8   0°
            5  . . . . ×3            8   0°
            8  , , , , , , ,         8   0°
            9  , , , , , , , ,       8   0°
           10  , , , , , , , ,       8   0°
           11  ^ ^ ^ ^              16   6°
           12  ^ ^ ^ ^              24   9°
           13  ^ ^ ^ ^              32  21°
           14  ^ ^ ^ ^              40  75°
               ! The heave on beat 2 spills the dates: 57° is past 40°. It's mark 66 of your line.
               ! The heave on beat 3 spills the bread: 75° is past 65°. It's mark 67 of your line.

        Arrived: nothing.
        The hermit says: "A well-made basket. Thank you. It is good to be thought of."
        Saved card.svg and sound.wav in ascent.

        """,
    }
  })
}

test "a wait in a swing of three beats doesn't fold if anything knocks" with scenarios {
  with_tool(() => {
    arguments = "'^^^^ ^^.. .... .... ^^^^ ^^^^ ^^^^ ^^^^' --basket bread"
    expect run_command(arguments) == CommandResult {
      stdout: """
        Packed: bread.

        panel  marks            cubits  widest swing
            1  ^ ^ ^ ^               8   6°
            2  ^ ^ . .              12   6°
            3  . . . .              12   6°
            4  . . . .              12   6°
            5  ^ ^ ^ ^              20   9°
            6  ^ ^ ^ ^              28  12°
            7  ^ ^ ^ ^              36  42°
            8  ^ ^                  40  75°
               ! The heave on beat 2 spills the bread: 75° is past 65°. It's mark 30 of your line.

        The basket arrived with 2 marks left unplayed.
        Arrived: nothing.
        The hermit says: "A well-made basket. Thank you. It is good to be thought of."
        Saved card.svg and sound.wav in ascent.

        """,
    }
  })
}

test "that wait folds with an empty basket, which needs no rescue" with scenarios {
  with_tool(() => {
    arguments = "'^^^^ ^^.. .... .... ^^^^ ^^^^ ^^^^ ^^^^' --basket nothing --rescue"
    expect run_command(arguments) == CommandResult {
      stdout: """
        Packed: nothing.

        panel  marks            cubits  widest swing
            1  ^ ^ ^ ^               8   6°
            2  ^ ^ . .              12   6°
            3  . . . . ×2           12   6°
            5  ^ ^ ^ ^              20   9°
            6  ^ ^ ^ ^              28  12°
            7  ^ ^ ^ ^              36  42°
            8  ^ ^                  40  75°

        The basket arrived with 2 marks left unplayed.
        The rescue added nothing.
        As played: ^^^^ ^^.. .... .... ^^^^ ^^^^ ^^^^ ^^
        Arrived: nothing.
        The hermit says: "A well-made basket. Thank you. It is good to be thought of."
        Saved card.svg and sound.wav in ascent.

        """,
    }
  })
}
