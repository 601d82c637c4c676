// Whole reports of rescues, and the files that a rescue saves.
import server/scenarios { CommandResult, read_file_bytes, run_command }
import ../main { with_tool }

test "a rescue is reported under its panel, with the line as played" with scenarios {
  with_tool(() => {
    expect run_command("//^. --rescue") == CommandResult {
      stdout: """
        Packed: bread, dates and jar.

        panel  marks            cubits  widest swing
            1  / / ^ .               4   2°
            2  / / ^ .               8   2°
            3  / / ^ .              12   3°
            4  / / ^ .              16   4°
            5  / / ^ .              20   4°
            6  / / ^ .              24   6°
            7  / / ^ .              28  12°
            8  / / ^ .              32  18°
            9  / / ^ .              36  12°
           10  / , / ^              40  18°
               + A half hold is added before mark 2 of your line, on round 10.

        Your line was repeated until the basket arrived.
        The rescue added 1 half hold.
        As played: //^. //^. //^. //^. //^. //^. //^. //^. //^. /,/^
        Arrived: bread, dates and jar.
        The hermit says: "Bread, dates and water. Thank you. Kings have dined on less."
        Saved card.svg and sound.wav in ascent.

        """,
    }
  })
}

test "each of several half holds in one place has a line, and round 1 isn't named" with scenarios {
  with_tool(() => {
    expect run_command("^^.. --rescue") == CommandResult {
      stdout: """
        Packed: bread, dates and jar.

        panel  marks            cubits  widest swing
            1  ^ , , ^ .             4   3°
               + A half hold is added before mark 2 of your line.
               + A half hold is added before mark 2 of your line.
            2  . ^ ^ .               8   3°
            3  . ^ ^ .              12   3°
            4  . ^ ^ .              16   3°
            5  . ^ ^ .              20   3°
            6  . ^ ^ .              24   6°
            7  . ^ ^ .              28   6°
            8  . ^ ^ .              32   6°
            9  . ^ , ^ .            36  18°
               + A half hold is added before mark 2 of your line, on round 9.
           10  . ^ , ^              40  18°
               + A half hold is added before mark 2 of your line, on round 10.

        Your line was repeated until the basket arrived.
        The rescue added 4 half holds.
        As played: ^,,^. .^^. .^^. .^^. .^^. .^^. .^^. .^^. .^,^. .^,^
        Arrived: bread, dates and jar.
        The hermit says: "Bread, dates and water. Thank you. Kings have dined on less."
        Saved card.svg and sound.wav in ascent.

        """,
    }
  })
}

test "a half hold is reported under its own panel, though its mark is in the next" with scenarios {
  with_tool(() => {
    expect run_command("^ --rescue --from 30") == CommandResult {
      stdout: """
        Packed: bread, dates and jar.

        panel  marks            cubits  widest swing
            1  ^ ^ ^ ^               8   6°
            2  ^ ^ ^ ^              16   6°
            3  ^ ^ ^ ^              24   9°
            4  ^ ^ ^ , ^            32  15°
               + A half hold is added before mark 1 of your line, on round 16.
            5  , ^ , ^ ,            36  15°
               + A half hold is added before mark 1 of your line, on round 17.
               + A half hold is added before mark 1 of your line, on round 18.
               + A half hold is added before mark 1 of your line, on round 19.
            6  ^ , ^                40  15°
               + A half hold is added before mark 1 of your line, on round 20.

        Your line was repeated until the basket arrived.
        The rescue added 5 half holds.
        As played: ^^^^ ^^^^ ^^^^ ^^^,^ ,^,^, ^,^
        Arrived: bread, dates and jar.
        The hermit says: "Bread, dates and water. Thank you. Kings have dined on less."
        Saved card.svg and sound.wav in ascent.

        """,
    }
  })
}

test "a rescue from a height saves what's still aboard" with scenarios {
  with_tool(() => {
    expect run_command("^^vv --rescue --from 34") == CommandResult {
      stdout: """
        Packed: bread, dates and jar.

        panel  marks            cubits  widest swing
            1  ^ ^ v v               2   6°
            2  ^ ^ v v               4  10°
            3  ^ ^ v v               6  14°
            4  ^ ^ v v               8  18°
            5  ^ ^ v v              10  22°
               ! The heave on beat 2 spills the jar: 22° is past 20°. It's mark 2 of your line, on round 5.
            6  ^ ^ v v              12  26°
            7  ^ ^ v v              14  27°
            8  ^ ^ v v              16  22°
            9  ^ ^ v v              18  26°
           10  ^ ^ v v              20  27°
           11  ^ ^ v v              22  26°
           12  ^ ^ v v              24  22°
           13  ^ ^ v v              26  18°
           14  ^ ^ v v              28  14°
           15  ^ ^ v v              30  12°
           16  ^ ^ v v              32  36°
           17  , ^ ^ v v            34  24°
               + A half hold is added before mark 1 of your line, on round 17.
           18  ^ ^ v v              36  36°
           19  , ^ ^                40  24°
               + A half hold is added before mark 1 of your line, on round 19.

        Your line was repeated until the basket arrived.
        The rescue added 2 half holds.
        As played: ^^vv ^^vv ^^vv ^^vv ^^vv ^^vv ^^vv ^^vv ^^vv ^^vv ^^vv ^^vv ^^vv ^^vv ^^vv ^^vv ,^^vv ^^vv ,^^
        Arrived: bread and dates.
        The hermit says: "Bread and dates. Thank you. For water, there is the dew."
        Saved card.svg and sound.wav in ascent.

        """,
    }
  })
}

test "the marks left unplayed are counted in the written line" with scenarios {
  with_tool(() => {
    expect run_command(
      "//^.|//^.|//^.|//^.|//^.|//^.|//^.|/,/^|^^^^|^// --rescue --basket bread,dates"
    )
      == CommandResult {
        stdout: """
          Packed: bread and dates.

          panel  marks            cubits  widest swing
              1  / / ^ .               4   2°
              2  / / ^ .               8   2°
              3  / / ^ .              12   3°
              4  / / ^ .              16   4°
              5  / / ^ .              20   4°
              6  / / ^ .              24   6°
              7  / / ^ .              28  12°
              8  / , / ^ ^            34  36°
              9  , ^ ^ ^              40  36°
                 + A half hold is added before mark 34 of your line.

          The basket arrived with 3 marks left unplayed.
          The rescue added 1 half hold.
          As played: //^. //^. //^. //^. //^. //^. //^. /,/^^ ,^^^
          Arrived: bread and dates.
          The hermit says: "Bread and dates. Thank you. For water, there is the dew."
          Saved card.svg and sound.wav in ascent.

          """,
      }
  })
}

test "an example can be rescued, and a rescue may add nothing" with scenarios {
  with_tool(() => {
    expect run_command("--example near-disaster --rescue --from 36") == CommandResult {
      stdout: """
        Packed: bread, dates and jar.

        panel  marks            cubits  widest swing
            1  / / ^ .               4   2°
            2  / / ^ .               8   2°
            3  / / ^ .              12   3°
            4  / / ^ .              16   4°
            5  / / ^ .              20   4°
            6  / / ^ .              24   6°
            7  / / ^ .              28  12°
            8  / / / /              32  14°
            9  / / ^ ^              38  40°
               ! The heave on beat 3 spills the jar: 22° is past 20°. It's mark 35 of your line.
           10  v v . .              36  34°
           11  , / ^ /              40  28°

        The rescue added nothing.
        As played: //^. //^. //^. //^. //^. //^. //^. //// //^^ vv.. ,/^/
        Arrived: bread and dates.
        The hermit says: "Bread and dates. Thank you. For water, there is the dew."
        Saved card.svg and sound.wav in ascent.

        """,
    }
  })
}

test "a rescue counts the marks in a fold, and the line as played has them all" with scenarios {
  with_tool(() => {
    arguments =
      "//^.|....|....|//^.|//^.|//^.|//^.|//^.|....|....|....|//^.|//^.|//^.|//^. --rescue"
    expect run_command(arguments) == CommandResult {
      stdout: """
        Packed: bread, dates and jar.

        panel  marks            cubits  widest swing
            1  / / ^ .               4   2°
            2  . . . . ×2            4   1°
            4  / / ^ .               8   2°
            5  / / ^ .              12   3°
            6  / / ^ .              16   4°
            7  / / ^ .              20   4°
            8  / / ^ .              24   6°
            9  . . . . ×3           24   6°
           12  / / ^ .              28  12°
           13  / / ^ .              32  18°
           14  / / ^ .              36  12°
           15  / , / ^              40  18°
               + A half hold is added before mark 58 of your line.

        The basket arrived with 1 mark left unplayed.
        The rescue added 1 half hold.
        As played: //^. .... .... //^. //^. //^. //^. //^. .... .... .... //^. //^. //^. /,/^
        Arrived: bread, dates and jar.
        The hermit says: "Bread, dates and water. Thank you. Kings have dined on less."
        Saved card.svg and sound.wav in ascent.

        """,
    }
  })
}

test "the line as played gives the same sound and table without a rescue" with scenarios {
  with_tool(() => {
    rescued = run_command("^ --rescue --from 32 -o rescued").stdout
    line = rescued.lines().filter_map(row => row.strip_prefix("As played: "))[0]
    again = run_command("{line.replace(" ", "|")} -o again").stdout
    expect rescued.contains("+ A half hold") and rescued.contains("spills the jar")
    expect again.lines().filter(row => row.ends_with("°"))
      == rescued.lines().filter(row => row.ends_with("°"))
    expect read_file_bytes("again/sound.wav") == read_file_bytes("rescued/sound.wav")
  })
}

test "the saved card shows a rescue, unless it added nothing" with scenarios {
  with_tool(() => {
    expect run_command("^ -b jar --rescue").exit_code == 0
    expect read_file_bytes("ascent/card.svg") is some(card) and card.contains("class='added'")
    expect run_command("^ -b nothing --rescue").exit_code == 0
    expect run_command("^ -b nothing -o plain").exit_code == 0
    for name in ["card.svg", "sound.wav"] {
      expect read_file_bytes("ascent/{name}") == read_file_bytes("plain/{name}")
    }
  })
}
