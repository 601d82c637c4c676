// These tests run the real main on a simulated machine.
import server/scenarios { CommandResult, run_command }

fn with_tool(scene: fn()) { scenarios.run(main, autostart: false, scene) }

fn refusal(message: Str) -> CommandResult {
  CommandResult { exit_code: 2, stderr: "lunch: {message}\n" }
}

test "it reads the marks and the basket" with scenarios {
  with_tool(() => {
    expect run_command("/^|.,v -b jar") == CommandResult { stdout: "Packed: jar.\n/ ^ . , v\n" }
  })
}

test "a mistake is explained" with scenarios {
  with_tool(() => {
    expect run_command("//x") == refusal(
      "character 3 (x) isn't a mark. The marks are:  / haul  ^ heave  . hold  , half hold  v slip"
    )
    expect run_command("/ -b figs")
      == refusal("the basket takes bread, dates and jar, or nothing, but not 'figs'")
  })
}
