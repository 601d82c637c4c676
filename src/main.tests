// These tests run the real main on a simulated machine. This file has those of the command line,
// and src/command/ has a file for each other subject.
import server/scenarios { CommandResult, main_host, read_file_bytes, run_command }

pub fn with_tool(scene: fn()) { scenarios.run(main, autostart: false, scene) }

// The sizes of the card and the sound, which tell apart the files of ascents that differ in length.
pub fn sizes_in(folder: Str) -> (Int?, Int?) {
  (read_file_bytes("{folder}/card.svg")?.size, read_file_bytes("{folder}/sound.wav")?.size)
}

pub fn names_in(folder: Path) -> List<Text> {
  main_host().run_function(() => io.list_names(folder) catch e { panic("{e}") })
}

fn refusal(message: Str) -> CommandResult {
  CommandResult { exit_code: 2, stderr: "lunch: {message}\n" }
}

fn expect_refusal(arguments: Str, reason: Str) {
  refused = run_command(arguments)
  expect refused.exit_code == 2 and refused.stdout == "" and refused.stderr.contains(reason)
  expect sizes_in("ascent") == (none, none)
}

test "a mistake is explained" with scenarios {
  with_tool(() => {
    expect run_command("//x") == refusal(
      "character 3 (x) isn't a mark. The marks are:  / haul  ^ heave  . hold  , half hold  v slip"
    )
    expect run_command("/v")
      == refusal("this line would never reach the hermit. It has to gain more than it slips")
    expect run_command("/ -b figs")
      == refusal("the basket takes bread, dates and jar, or nothing, but not 'figs'")
    expect run_command("|") == refusal(
      "the line has no marks. The marks are:  / haul  ^ heave  . hold  , half hold  v slip"
    )
    expect run_command("/ -b jar,water") == refusal("the basket has room for jar only once")
  })
}

test "a line or a basket that's refused prints no report, and saves nothing" with scenarios {
  with_tool(() => {
    for (arguments, reason) in [
      ("'^ v v'", "would never reach the hermit"),
      ("'/ / x'", "character 5 (x)"),
      ("/" + ".".repeat(830), "would take over six hours"),
      ("/ --basket jar,water", "only once"),
    ] {
      expect_refusal(arguments, reason)
    }
  })
}

test "an option that's given twice is refused, so neither value is lost" with scenarios {
  with_tool(() => {
    for arguments in ["/ -b jar -b bread", "/ -o a --out b", "-e safe -e near-disaster"] {
      refused = run_command(arguments)
      expect refused.exit_code == 2 and refused.stderr.contains("was given twice")
    }
  })
}

test "it plays an example in place of a line" with scenarios {
  with_tool(() => {
    expect run_command("-e safe").stdout.contains("Arrived: bread, dates and jar.")
    expect run_command("--example near-disaster").stdout.contains("Arrived: bread and dates.")
    for arguments in ["", "/ -e safe"] {
      refused = run_command(arguments)
      expect refused.exit_code == 2 and refused.stderr.contains("either a line of marks or")
    }
  })
}

test "a mistake in asking for a rescue is explained, and nothing is saved" with scenarios {
  with_tool(() => {
    for (arguments, reason) in [
      ("//^. --from 30", "--from only works with --rescue"),
      ("//^. --from 0", "--from only works with --rescue"),
      ("//^. --rescue --from 40", "--from"),
      ("//^. --rescue --from -1", "--from"),
      ("//^. --rescue --from 2.5", "--from"),
      ("//^. --rescue --from", "--from"),
      ("//^. --rescue --rescue", "--rescue was given twice"),
      ("//^. --rescue --from 3 --from 3", "--from was given twice"),
      ("/v --rescue", "would never reach the hermit"),
    ] {
      expect_refusal(arguments, reason)
    }
  })
}
