// These tests run the real main on a simulated machine. This file has those of the command line,
// and src/command/ has a file for each other subject.
import server/scenarios { CommandResult, main_host, read_file_bytes, run_command }

pub fn with_tool(scene: fn()) { scenarios.run(main, autostart: false, scene) }

// Both files have to come from the same run. The runs differ in length, so their sizes tell.
pub fn sizes_in(folder: Str) -> (Int?, Int?) {
  (read_file_bytes("{folder}/card.svg")?.size, read_file_bytes("{folder}/sound.wav")?.size)
}

pub fn names_in(folder: Path) -> List<Text> {
  main_host().run_function(() => io.list_names(folder) catch e { panic("{e}") })
}

fn refusal(message: Str) -> CommandResult {
  CommandResult { exit_code: 2, stderr: "lunch: {message}\n" }
}

test "it reports each panel, each spill and what arrived" with scenarios {
  with_tool(() => {
    expect run_command("^ -b bread,jar") == CommandResult {
      stdout: """
        Packed: bread and jar.

        panel  marks            cubits  widest swing
            1  ^ ^ ^ ^               8   6°
            2  ^ ^ ^ ^              16   6°
            3  ^ ^ ^ ^              24   9°
            4  ^ ^ ^ ^              32  21°
               ! The heave on beat 4 spills the jar: 21° is past 20°. It's mark 1 of your line, on round 16.
            5  ^ ^ ^ ^              40  75°
               ! The heave on beat 3 spills the bread: 75° is past 65°. It's mark 1 of your line, on round 19.

        Your line was repeated until the basket arrived.
        Arrived: nothing.
        The hermit says: "A well-made basket. Thank you. It is good to be thought of."
        Saved card.svg and sound.wav in ascent.

        """,
    }
  })
}

test "a mistake is explained" with scenarios {
  with_tool(() => {
    expect run_command("//x") == refusal(
      "character 3 (x) isn't a mark. The marks are:  / haul  ^ heave  . hold  , half hold  v slip"
    )
    expect run_command("/v")
      == refusal("this line would never reach the hermit. It has to gain more than it slips")
    expect run_command("/ -b figs")
      == refusal("the basket takes bread, dates and jar, or nothing, but not 'figs'")
    expect run_command("|") == refusal(
      "the line has no marks. The marks are:  / haul  ^ heave  . hold  , half hold  v slip"
    )
    expect run_command("/ -b jar,water") == refusal("the basket has room for jar only once")
  })
}

test "an option that's given twice is refused, so neither value is lost" with scenarios {
  with_tool(() => {
    for arguments in ["/ -b jar -b bread", "/ -o a --out b", "-e safe -e near-disaster"] {
      refused = run_command(arguments)
      expect refused.exit_code == 2 and refused.stderr.contains("was given twice")
    }
  })
}

test "it plays an example in place of a line" with scenarios {
  with_tool(() => {
    expect run_command("-e safe").stdout.contains("Arrived: bread, dates and jar.")
    expect run_command("--example near-disaster").stdout.contains("Arrived: bread and dates.")
    for arguments in ["", "/ -e safe"] {
      refused = run_command(arguments)
      expect refused.exit_code == 2 and refused.stderr.contains("either a line of marks or")
    }
  })
}

test "a rescue is reported under its panel, with the line as played" with scenarios {
  with_tool(() => {
    expect run_command("//^. --rescue") == CommandResult {
      stdout: """
        Packed: bread, dates and jar.

        panel  marks            cubits  widest swing
            1  / / ^ .               4   2°
            2  / / ^ .               8   2°
            3  / / ^ .              12   3°
            4  / / ^ .              16   4°
            5  / / ^ .              20   4°
            6  / / ^ .              24   6°
            7  / / ^ .              28  12°
            8  / / ^ .              32  18°
            9  / / ^ .              36  12°
           10  / , / ^              40  18°
               + A half hold is added before mark 2 of your line, on round 10.

        Your line was repeated until the basket arrived.
        The rescue added 1 half hold.
        As played: //^. //^. //^. //^. //^. //^. //^. //^. //^. /,/^
        Arrived: bread, dates and jar.
        The hermit says: "Bread, dates and water. Thank you. Kings have dined on less."
        Saved card.svg and sound.wav in ascent.

        """,
    }
  })
}

test "each of several half holds in one place has a line, and round 1 isn't named" with scenarios {
  with_tool(() => {
    expect run_command("^^.. --rescue") == CommandResult {
      stdout: """
        Packed: bread, dates and jar.

        panel  marks            cubits  widest swing
            1  ^ , , ^ .             4   3°
               + A half hold is added before mark 2 of your line.
               + A half hold is added before mark 2 of your line.
            2  . ^ ^ .               8   3°
            3  . ^ ^ .              12   3°
            4  . ^ ^ .              16   3°
            5  . ^ ^ .              20   3°
            6  . ^ ^ .              24   6°
            7  . ^ ^ .              28   6°
            8  . ^ ^ .              32   6°
            9  . ^ , ^ .            36  18°
               + A half hold is added before mark 2 of your line, on round 9.
           10  . ^ , ^              40  18°
               + A half hold is added before mark 2 of your line, on round 10.

        Your line was repeated until the basket arrived.
        The rescue added 4 half holds.
        As played: ^,,^. .^^. .^^. .^^. .^^. .^^. .^^. .^^. .^,^. .^,^
        Arrived: bread, dates and jar.
        The hermit says: "Bread, dates and water. Thank you. Kings have dined on less."
        Saved card.svg and sound.wav in ascent.

        """,
    }
  })
}

test "a half hold is reported under its own panel, though its mark is in the next" with scenarios {
  with_tool(() => {
    expect run_command("^ --rescue --from 30") == CommandResult {
      stdout: """
        Packed: bread, dates and jar.

        panel  marks            cubits  widest swing
            1  ^ ^ ^ ^               8   6°
            2  ^ ^ ^ ^              16   6°
            3  ^ ^ ^ ^              24   9°
            4  ^ ^ ^ , ^            32  15°
               + A half hold is added before mark 1 of your line, on round 16.
            5  , ^ , ^ ,            36  15°
               + A half hold is added before mark 1 of your line, on round 17.
               + A half hold is added before mark 1 of your line, on round 18.
               + A half hold is added before mark 1 of your line, on round 19.
            6  ^ , ^                40  15°
               + A half hold is added before mark 1 of your line, on round 20.

        Your line was repeated until the basket arrived.
        The rescue added 5 half holds.
        As played: ^^^^ ^^^^ ^^^^ ^^^,^ ,^,^, ^,^
        Arrived: bread, dates and jar.
        The hermit says: "Bread, dates and water. Thank you. Kings have dined on less."
        Saved card.svg and sound.wav in ascent.

        """,
    }
  })
}

test "a rescue from a height saves what's still aboard" with scenarios {
  with_tool(() => {
    expect run_command("^^vv --rescue --from 34") == CommandResult {
      stdout: """
        Packed: bread, dates and jar.

        panel  marks            cubits  widest swing
            1  ^ ^ v v               2   6°
            2  ^ ^ v v               4  10°
            3  ^ ^ v v               6  14°
            4  ^ ^ v v               8  18°
            5  ^ ^ v v              10  22°
               ! The heave on beat 2 spills the jar: 22° is past 20°. It's mark 2 of your line, on round 5.
            6  ^ ^ v v              12  26°
            7  ^ ^ v v              14  27°
            8  ^ ^ v v              16  22°
            9  ^ ^ v v              18  26°
           10  ^ ^ v v              20  27°
           11  ^ ^ v v              22  26°
           12  ^ ^ v v              24  22°
           13  ^ ^ v v              26  18°
           14  ^ ^ v v              28  14°
           15  ^ ^ v v              30  12°
           16  ^ ^ v v              32  36°
           17  , ^ ^ v v            34  24°
               + A half hold is added before mark 1 of your line, on round 17.
           18  ^ ^ v v              36  36°
           19  , ^ ^                40  24°
               + A half hold is added before mark 1 of your line, on round 19.

        Your line was repeated until the basket arrived.
        The rescue added 2 half holds.
        As played: ^^vv ^^vv ^^vv ^^vv ^^vv ^^vv ^^vv ^^vv ^^vv ^^vv ^^vv ^^vv ^^vv ^^vv ^^vv ^^vv ,^^vv ^^vv ,^^
        Arrived: bread and dates.
        The hermit says: "Bread and dates. Thank you. For water, there is the dew."
        Saved card.svg and sound.wav in ascent.

        """,
    }
  })
}

test "the marks left unplayed are counted in the written line" with scenarios {
  with_tool(() => {
    expect run_command(
      "//^.|//^.|//^.|//^.|//^.|//^.|//^.|/,/^|^^^^|^// --rescue --basket bread,dates"
    )
      == CommandResult {
        stdout: """
          Packed: bread and dates.

          panel  marks            cubits  widest swing
              1  / / ^ .               4   2°
              2  / / ^ .               8   2°
              3  / / ^ .              12   3°
              4  / / ^ .              16   4°
              5  / / ^ .              20   4°
              6  / / ^ .              24   6°
              7  / / ^ .              28  12°
              8  / , / ^ ^            34  36°
              9  , ^ ^ ^              40  36°
                 + A half hold is added before mark 34 of your line.

          The basket arrived with 3 marks left unplayed.
          The rescue added 1 half hold.
          As played: //^. //^. //^. //^. //^. //^. //^. /,/^^ ,^^^
          Arrived: bread and dates.
          The hermit says: "Bread and dates. Thank you. For water, there is the dew."
          Saved card.svg and sound.wav in ascent.

          """,
      }
  })
}

test "an example can be rescued, and a rescue may add nothing" with scenarios {
  with_tool(() => {
    expect run_command("--example near-disaster --rescue --from 36") == CommandResult {
      stdout: """
        Packed: bread, dates and jar.

        panel  marks            cubits  widest swing
            1  / / ^ .               4   2°
            2  / / ^ .               8   2°
            3  / / ^ .              12   3°
            4  / / ^ .              16   4°
            5  / / ^ .              20   4°
            6  / / ^ .              24   6°
            7  / / ^ .              28  12°
            8  / / / /              32  14°
            9  / / ^ ^              38  40°
               ! The heave on beat 3 spills the jar: 22° is past 20°. It's mark 35 of your line.
           10  v v . .              36  34°
           11  , / ^ /              40  28°

        The rescue added nothing.
        As played: //^. //^. //^. //^. //^. //^. //^. //// //^^ vv.. ,/^/
        Arrived: bread and dates.
        The hermit says: "Bread and dates. Thank you. For water, there is the dew."
        Saved card.svg and sound.wav in ascent.

        """,
    }
  })
}

test "a mistake in asking for a rescue is explained, and nothing is saved" with scenarios {
  with_tool(() => {
    for (arguments, reason) in [
      ("//^. --from 30", "--from only works with --rescue"),
      ("//^. --from 0", "--from only works with --rescue"),
      ("//^. --rescue --from 40", "--from"),
      ("//^. --rescue --from -1", "--from"),
      ("//^. --rescue --from 2.5", "--from"),
      ("//^. --rescue --from", "--from"),
      ("//^. --rescue --rescue", "--rescue was given twice"),
      ("//^. --rescue --from 3 --from 3", "--from was given twice"),
      ("/v --rescue", "would never reach the hermit"),
    ] {
      refused = run_command(arguments)
      expect refused.exit_code == 2 and refused.stdout == "" and refused.stderr.contains(reason)
    }

    expect sizes_in("ascent") == (none, none)
  })
}

test "the line as played gives the same sound and table without a rescue" with scenarios {
  with_tool(() => {
    rescued = run_command("^ --rescue --from 32 -o rescued").stdout
    line = rescued.lines().filter_map(row => row.strip_prefix("As played: "))[0]
    again = run_command("{line.replace(" ", "|")} -o again").stdout
    expect rescued.contains("+ A half hold") and rescued.contains("spills the jar")
    expect again.lines().filter(row => row.ends_with("°"))
      == rescued.lines().filter(row => row.ends_with("°"))
    expect read_file_bytes("again/sound.wav") == read_file_bytes("rescued/sound.wav")
  })
}

test "the saved card shows a rescue, unless it added nothing" with scenarios {
  with_tool(() => {
    expect run_command("^ -b jar --rescue").exit_code == 0
    expect read_file_bytes("ascent/card.svg") is some(card) and card.contains("class='added'")
    expect run_command("^ -b nothing --rescue").exit_code == 0
    expect run_command("^ -b nothing -o plain").exit_code == 0
    for name in ["card.svg", "sound.wav"] {
      expect read_file_bytes("ascent/{name}") == read_file_bytes("plain/{name}")
    }
  })
}

test "a long wait has one row, and the next has its own bar's number" with scenarios {
  with_tool(() => {
    arguments = "^...|....|....|....|^^^^|^^^^|^^^^|^^^^|^^^"
    expect run_command(arguments) == CommandResult {
      stdout: """
        Packed: bread, dates and jar.

        panel  marks            cubits  widest swing
            1  ^ . . .               2   3°
            2  . . . . ×3            2   3°
            5  ^ ^ ^ ^              10   9°
            6  ^ ^ ^ ^              18   9°
            7  ^ ^ ^ ^              26  15°
            8  ^ ^ ^ ^              34  45°
               ! The heave on beat 3 spills the jar: 27° is past 20°. It's mark 31 of your line.
               ! The heave on beat 4 spills the dates: 45° is past 40°. It's mark 32 of your line.
            9  ^ ^ ^                40  75°
               ! The heave on beat 2 spills the bread: 75° is past 65°. It's mark 34 of your line.

        Arrived: nothing.
        The hermit says: "A well-made basket. Thank you. It is good to be thought of."
        Saved card.svg and sound.wav in ascent.

        """,
    }
  })
}

test "a wait on the ground folds, however long it is" with scenarios {
  with_tool(() => {
    arguments = "....|....|....|....|....|....|....|....|....|....|....|....|//^.|//^.|//^.|//^.|//^.|//^.|//^.|//^.|//^.|/,/^"
    expect run_command(arguments) == CommandResult {
      stdout: """
        Packed: bread, dates and jar.

        panel  marks            cubits  widest swing
            1  . . . . ×12           0   0°
           13  / / ^ .               4   2°
           14  / / ^ .               8   2°
           15  / / ^ .              12   3°
           16  / / ^ .              16   4°
           17  / / ^ .              20   4°
           18  / / ^ .              24   6°
           19  / / ^ .              28  12°
           20  / / ^ .              32  18°
           21  / / ^ .              36  12°
           22  / , / ^              40  18°

        Arrived: bread, dates and jar.
        The hermit says: "Bread, dates and water. Thank you. Kings have dined on less."
        Saved card.svg and sound.wav in ascent.

        """,
    }
  })
}

test "a lone waiting bar has its own row" with scenarios {
  with_tool(() => {
    arguments = "^^..|....|..^^|....|^^^^|^^^^|^^^^|^^^^"
    expect run_command(arguments) == CommandResult {
      stdout: """
        Packed: bread, dates and jar.

        panel  marks            cubits  widest swing
            1  ^ ^ . .               4   6°
            2  . . . .               4   6°
            3  . . ^ ^               8   6°
            4  . . . .               8   0°
            5  ^ ^ ^ ^              16   6°
            6  ^ ^ ^ ^              24   9°
            7  ^ ^ ^ ^              32  21°
               ! The heave on beat 4 spills the jar: 21° is past 20°. It's mark 28 of your line.
            8  ^ ^ ^ ^              40  75°
               ! The heave on beat 2 spills the dates: 57° is past 40°. It's mark 30 of your line.
               ! The heave on beat 3 spills the bread: 75° is past 65°. It's mark 31 of your line.

        Arrived: nothing.
        The hermit says: "A well-made basket. Thank you. It is good to be thought of."
        Saved card.svg and sound.wav in ascent.

        """,
    }
  })
}

test "a wait off the beat folds" with scenarios {
  with_tool(() => {
    arguments = "^^^^|^^^^|^^^^|^^^^|^,...|....|....|.^^^"
    expect run_command(arguments) == CommandResult {
      stdout: """
        Packed: bread, dates and jar.

        panel  marks            cubits  widest swing
            1  ^ ^ ^ ^               8   6°
            2  ^ ^ ^ ^              16   6°
            3  ^ ^ ^ ^              24   9°
            4  ^ ^ ^ ^              32  21°
               ! The heave on beat 4 spills the jar: 21° is past 20°. It's mark 16 of your line.
            5  ^ , . . .            34  39°
            6  . . . . ×2           34  39°
            8  . ^ ^ ^              40  39°

        Arrived: bread and dates.
        The hermit says: "Bread and dates. Thank you. For water, there is the dew."
        Saved card.svg and sound.wav in ascent.

        """,
    }
  })
}

test "a bar with a half hold isn't part of a wait" with scenarios {
  with_tool(() => {
    arguments = "^^^^|....|....|,....|....|....|....|,,,,,,,|,,,,,,,,|,,,,,,,,|^^^^|^^^^|^^^^|^^^^ --basket bread,dates"
    expect run_command(arguments) == CommandResult {
      stdout: """
        Packed: bread and dates.

        panel  marks            cubits  widest swing
            1  ^ ^ ^ ^               8   6°
            2  . . . . ×2            8   0°
            4  , . . . .             8   0°
            5  . . . . ×3            8   0°
            8  , , , , , , ,         8   0°
            9  , , , , , , , ,       8   0°
           10  , , , , , , , ,       8   0°
           11  ^ ^ ^ ^              16   6°
           12  ^ ^ ^ ^              24   9°
           13  ^ ^ ^ ^              32  21°
           14  ^ ^ ^ ^              40  75°
               ! The heave on beat 2 spills the dates: 57° is past 40°. It's mark 66 of your line.
               ! The heave on beat 3 spills the bread: 75° is past 65°. It's mark 67 of your line.

        Arrived: nothing.
        The hermit says: "A well-made basket. Thank you. It is good to be thought of."
        Saved card.svg and sound.wav in ascent.

        """,
    }
  })
}

test "a wait folds across the start of a new round" with scenarios {
  with_tool(() => {
    arguments = "....|^^^^|^^^^|^^^.|...."
    expect run_command(arguments) == CommandResult {
      stdout: """
        Packed: bread, dates and jar.

        panel  marks            cubits  widest swing
            1  . . . .               0   0°
            2  ^ ^ ^ ^               8   6°
            3  ^ ^ ^ ^              16   6°
            4  ^ ^ ^ .              22   6°
            5  . . . . ×2           22   3°
            7  ^ ^ ^ ^              30   3°
            8  ^ ^ ^ ^              38  51°
               ! The heave on beat 3 spills the jar: 33° is past 20°. It's mark 11 of your line, on round 2.
               ! The heave on beat 4 spills the dates: 51° is past 40°. It's mark 12 of your line, on round 2.
            9  ^                    40  69°
               ! The heave on beat 1 spills the bread: 69° is past 65°. It's mark 13 of your line, on round 2.

        Your line was repeated until the basket arrived.
        Arrived: nothing.
        The hermit says: "A well-made basket. Thank you. It is good to be thought of."
        Saved card.svg and sound.wav in ascent.

        """,
    }
  })
}

test "a rescue counts the marks in a fold, and the line as played has them all" with scenarios {
  with_tool(() => {
    arguments =
      "//^.|....|....|//^.|//^.|//^.|//^.|//^.|....|....|....|//^.|//^.|//^.|//^. --rescue"
    expect run_command(arguments) == CommandResult {
      stdout: """
        Packed: bread, dates and jar.

        panel  marks            cubits  widest swing
            1  / / ^ .               4   2°
            2  . . . . ×2            4   1°
            4  / / ^ .               8   2°
            5  / / ^ .              12   3°
            6  / / ^ .              16   4°
            7  / / ^ .              20   4°
            8  / / ^ .              24   6°
            9  . . . . ×3           24   6°
           12  / / ^ .              28  12°
           13  / / ^ .              32  18°
           14  / / ^ .              36  12°
           15  / , / ^              40  18°
               + A half hold is added before mark 58 of your line.

        The basket arrived with 1 mark left unplayed.
        The rescue added 1 half hold.
        As played: //^. .... .... //^. //^. //^. //^. //^. .... .... .... //^. //^. //^. /,/^
        Arrived: bread, dates and jar.
        The hermit says: "Bread, dates and water. Thank you. Kings have dined on less."
        Saved card.svg and sound.wav in ascent.

        """,
    }
  })
}
