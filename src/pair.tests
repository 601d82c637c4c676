// These files are tiny, so that the tests can try a fault at every step of a save.
import system { FakeDisk }

with Fs, Disk, FileInfo, FileControl = FakeDisk.new()

fn save_ascent(name: Str) {
  save("out", "{name} card", add => {
    add(name)
    add(" sound")
  })
}

fn holds(path: Str, contents: Str) -> Bool { Fs.files.get(path) == copy contents.bytes }

fn has_pair(folder: Str, name: Str) -> Bool {
  holds("{folder}/card.svg", "{name} card") and holds("{folder}/sound.wav", "{name} sound")
}

fn has_only_pair(name: Str) -> Bool { has_pair("out", name) and Fs.files.size == 2 }

fn tries_new_ascent() -> Bool {
  save_ascent("new") catch _ { return false }
  true
}

test "however full the disk is, the folder ends with the new pair or just as it was" {
  save_ascent("old")
  room = each(0..=17)
  Fs.free_bytes = room
  is_saved = tries_new_ascent()
  expect has_only_pair(if is_saved { "new" } else { "old" })
  expect is_saved or room < "new card".size + "new sound".size
}

const most_steps = 90  // More than a save takes, so the last fault comes too late.

test "whatever fails, one ascent is whole on the disk, and no card is beside another's sound" {
  save_ascent("old")
  (is_power_cut, step) = (each(false, true), each(0..=most_steps))
  if is_power_cut { Disk.power_loss_after = step } else { Fs.failing_calls = [step] }
  is_saved = tries_new_ascent()
  expect is_saved or step < most_steps
  Fs.failing_calls = []
  if is_power_cut { Disk.restart(each(0..4)) }

  if is_saved { expect has_pair("out", "new") }
  if Fs.files.has("out/card.svg") {
    expect has_pair("out", "old") or has_pair("out", "new")
  } else {
    for wanted in ["new card", "new sound"] {
      expect Fs.files.any((_, contents) => contents == wanted.bytes)
    }
  }

  // Whatever was left doesn't get in the way of the next run, which clears it away.
  save_ascent("next")
  expect has_only_pair("next")
}
