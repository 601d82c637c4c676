// These tests run the real main on a simulated machine.
import server/scenarios {
  CommandResult, check_concurrent, main_host, read_file_bytes, run_command, write_file,
}

fn with_tool(scene: fn()) { scenarios.run(main, autostart: false, scene) }

fn refusal(message: Str) -> CommandResult {
  CommandResult { exit_code: 2, stderr: "lunch: {message}\n" }
}

test "it reports each panel, each spill and what arrived" with scenarios {
  with_tool(() => {
    expect run_command("^ -b bread,jar") == CommandResult {
      stdout: """
        Packed: bread and jar.

        panel  marks            cubits  widest swing
            1  ^ ^ ^ ^               8   6°
            2  ^ ^ ^ ^              16   6°
            3  ^ ^ ^ ^              24   9°
            4  ^ ^ ^ ^              32  21°
               ! The heave on beat 4 spills the jar: 21° is past 20°. It's mark 1 of your line, on round 16.
            5  ^ ^ ^ ^              40  75°
               ! The heave on beat 3 spills the bread: 75° is past 65°. It's mark 1 of your line, on round 19.

        Your line was repeated until the basket arrived.
        Arrived: nothing.
        The hermit says: "A well-made basket. Thank you. It is good to be thought of."
        Saved card.svg and sound.wav in ascent.

        """,
    }
  })
}

test "a mistake is explained" with scenarios {
  with_tool(() => {
    expect run_command("//x") == refusal(
      "character 3 (x) isn't a mark. The marks are:  / haul  ^ heave  . hold  , half hold  v slip"
    )
    expect run_command("/v")
      == refusal("this line would never reach the hermit. It has to gain more than it slips")
    expect run_command("/ -b figs")
      == refusal("the basket takes bread, dates and jar, or nothing, but not 'figs'")
    expect run_command("|") == refusal(
      "the line has no marks. The marks are:  / haul  ^ heave  . hold  , half hold  v slip"
    )
    expect run_command("/ -b jar,water") == refusal("the basket has room for jar only once")
  })
}

test "an option that's given twice is refused, so neither value is lost" with scenarios {
  with_tool(() => {
    for arguments in ["/ -b jar -b bread", "/ -o a --out b", "-e safe -e near-disaster"] {
      refused = run_command(arguments)
      expect refused.exit_code == 2 and refused.stderr.contains("was given twice")
    }
  })
}

test "it plays an example in place of a line" with scenarios {
  with_tool(() => {
    expect run_command("-e safe").stdout.contains("Arrived: bread, dates and jar.")
    expect run_command("--example near-disaster").stdout.contains("Arrived: bread and dates.")
    for arguments in ["", "/ -e safe"] {
      refused = run_command(arguments)
      expect refused.exit_code == 2 and refused.stderr.contains("either a line of marks or")
    }
  })
}

test "the card has the title of what was played" with scenarios {
  with_tool(() => {
    for (arguments, title) in [("^", "Your Ascent"), ("-e safe", "A Safe Ascent")] {
      expect run_command(arguments).exit_code == 0
      expect read_file_bytes("ascent/card.svg") is some(card) and card.contains(">{title}</text>")
    }
  })
}

test "it saves in the folder that's named, or says why it can't" with scenarios {
  with_tool(() => {
    expect run_command("^ --out a/b").exit_code == 0
    expect read_file_bytes("a/b/sound.wav")?.size == 44 + 7 * 128_000 * 4
    expect read_file_bytes("a/b/card.svg") is some(card) and card.starts_with("<svg")
    write_file("taken", "")
    refused = run_command("^ --out taken")
    expect refused.exit_code == 1 and refused.stdout == "" and refused.stderr.contains("taken")
  })
}

// Both files have to come from the same run. The runs differ in length, so their sizes tell.
fn sizes_in(folder: Str) -> (Int?, Int?) {
  (read_file_bytes("{folder}/card.svg")?.size, read_file_bytes("{folder}/sound.wav")?.size)
}

test "two runs at once leave the card and the sound of one of them" with scenarios {
  with_tool(() => check_concurrent("^ -b nothing", "^^^^^^^. -b nothing"))
}

test "whatever fails, a card is never left beside another ascent's sound" with scenarios {
  with_tool(() => {
    (first, second) = ("^ -b nothing", "^^^^^^^. -b nothing")
    expect run_command("{second} -o apart").exit_code == 0
    expect run_command(first).exit_code == 0
    (old_pair, new_pair) = (sizes_in("ascent"), sizes_in("apart"))
    expect old_pair.0 != new_pair.0 and old_pair.1 != new_pair.1

    exit_code = simulate(() => run_command(second).exit_code)
    pair = sizes_in("ascent")
    expect pair == new_pair or exit_code != 0 and (pair == old_pair or pair.0 is none)
  })
}

test "a run that fills the disk leaves the last ascent as it was" with scenarios {
  with_tool(() => {
    expect run_command("^").exit_code == 0
    old_pair = sizes_in("ascent")
    main_host().edit_disk(disk => { disk.free_bytes = 1_000_000 })
    expect run_command("/").exit_code == 1
    expect sizes_in("ascent") == old_pair
  })
}
