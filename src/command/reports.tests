// Whole reports of ascents that have no wait and no rescue.
import server/scenarios { CommandResult, run_command }
import ../main { with_tool }

test "it reports each panel, each spill and what arrived" with scenarios {
  with_tool(() => {
    expect run_command("^ -b bread,jar") == CommandResult {
      stdout: """
        Packed: bread and jar.

        panel  marks            cubits  widest swing
            1  ^ ^ ^ ^               8   6°
            2  ^ ^ ^ ^              16   6°
            3  ^ ^ ^ ^              24   9°
            4  ^ ^ ^ ^              32  21°
               ! The heave on beat 4 spills the jar: 21° is past 20°. It's mark 1 of your line, on round 16.
            5  ^ ^ ^ ^              40  75°
               ! The heave on beat 3 spills the bread: 75° is past 65°. It's mark 1 of your line, on round 19.

        Your line was repeated until the basket arrived.
        Arrived: nothing.
        The hermit says: "A well-made basket. Thank you. It is good to be thought of."
        Saved card.svg and sound.wav in ascent.

        """,
    }
  })
}
