// What Ctrl-C, SIGTERM and SIGHUP do to a save. test/stopping.py sends real ones.
import unix
import server/scenarios { read_file, set_disk_fault, start_command, write_file }
import ../main { names_in, sizes_in, with_tool }

const most_syncs = 20  // More than a save makes, so the last signal comes too late.

// Each sync takes a second here, so that a signal can come at each step of the save.
test "whenever it's stopped, even twice, it leaves one whole pair and ends by the signal"
    with scenarios {
  with_tool(() => {
    write_file("p/card.svg", "old card")
    write_file("p/sound.wav", "old sound")
    set_disk_fault(:slow(1s))
    (signal, exit_code) = each((unix.SignalKind.int, 130), (:term, 143), (:hup, 129))
    syncs = each(0..=most_syncs)
    run = start_command("^ -b nothing -o p")
    if run.wait_for_exit(1s * syncs + 100ms) == 0 { return }

    expect syncs < most_syncs
    run.signal(signal)
    if run.wait_for_exit(500ms) is none { run.signal(signal) }
    expect run.wait_for_exit(1s * most_syncs) == exit_code
    expect run.stdout() == "" and run.stderr() == ""

    set_disk_fault(:ok)
    expect names_in("p") == ["card.svg", "sound.wav"]
    if read_file("p/card.svg") == "old card" {
      expect read_file("p/sound.wav") == "old sound"
    } else {
      expect read_file("p/card.svg") is some(card) and card.ends_with("</svg>\n")
      expect sizes_in("p").1 == 44 + 7 * 128_000 * 4
    }
  })
}
