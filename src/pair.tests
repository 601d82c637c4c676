// These files are tiny, so that the tests can try a fault at every step of a save.
import file_details
import system { FakeDisk }

with Fs, Disk, FileInfo, FileControl = FakeDisk.new()

fn save_ascent(name: Str) {
  save("out", "{name} card", add => {
    add(name)
    add(" sound")
  })
}

fn holds(path: Str, contents: Str) -> Bool { Fs.files.get(path) == copy contents.bytes }

fn has_pair(folder: Str, name: Str) -> Bool {
  holds("{folder}/card.svg", "{name} card") and holds("{folder}/sound.wav", "{name} sound")
}

fn has_only_pair(name: Str) -> Bool { has_pair("out", name) and Fs.files.size == 2 }

fn tries_new_ascent() -> Bool {
  save_ascent("new") catch _ { return false }
  true
}

test "however full the disk is, the folder ends with the new pair or just as it was" {
  save_ascent("old")
  room = each(0..=17)
  Fs.free_bytes = room
  is_saved = tries_new_ascent()
  expect has_only_pair(if is_saved { "new" } else { "old" })
  expect is_saved or room < "new card".size + "new sound".size
}

const most_steps = 90  // More than a save takes, so the last fault comes too late.

test "whatever fails, one ascent is whole on the disk, and no card is beside another's sound" {
  save_ascent("old")
  (is_power_cut, step) = (each(false, true), each(0..=most_steps))
  if is_power_cut { Disk.power_loss_after = step } else { Fs.failing_calls = [step] }
  is_saved = tries_new_ascent()
  expect is_saved or step < most_steps
  Fs.failing_calls = []
  if is_power_cut { Disk.restart(each(0..4)) }

  if is_saved { expect has_pair("out", "new") }
  if Fs.files.has("out/card.svg") {
    expect has_pair("out", "old") or has_pair("out", "new")
  } else {
    for wanted in ["new card", "new sound"] {
      expect Fs.files.any((_, contents) => contents == wanted.bytes)
    }
  }

  // Whatever was left doesn't get in the way of the next run, which clears it away.
  save_ascent("next")
  expect has_only_pair("next")
}

fn each_file() -> Str { each("card.svg", "sound.wav") }

test "either file keeps its permissions when it's replaced" {
  save_ascent("old")
  (name, mode) = (each_file(), each(0o600, 0o640, 0o666))
  file_details.chmod("out/{name}", mode)
  save_ascent("new")
  expect has_only_pair("new")
  expect file_details.metadata("out/{name}", false)?.mode == mode
}

type Obstacle = read_only | link_within | link_outside | folder

test "if either name isn't a file that may be written, nothing changes anywhere" {
  save_ascent("old")
  (name, obstacle) = (each_file(), each(Obstacle.all))
  path: Path = "out/{name}"
  match obstacle {
    :read_only => file_details.chmod(path, 0o444)
    :link_within => {
      io.rename(path, "out/kept")
      file_details.make_symlink("kept", path)
    }
    :link_outside => {
      io.rename(path, "kept")
      file_details.make_symlink("../kept", path)
    }
    :folder => {
      io.remove(path)
      io.make_folders(path)
    }
  }

  (files, names) = (copy Fs.files, io.list_names("out"))
  expect save_ascent("new") fails _
  expect Fs.files == files and io.list_names("out") == names
}

test "a draft that's deleted during the run doesn't cost the old pair" {
  save_ascent("old")
  name = each_file()
  var message = ""
  save("out", "new card", add => {
    add("new sound")
    io.remove("out/.{name}.draft")
  }) catch e {
    message = "{e}"
  }

  expect has_only_pair("old")
  expect message.contains("out/{name}")
}

type Files = Map<Text, List<u8>>

// The folder begins with both old files, either of them or neither.
fn each_old_folder() -> Files {
  save_ascent("old")
  for name in ["card.svg", "sound.wav"] {
    if each(false, true) { io.remove("out/{name}") }
  }

  copy Fs.files
}

data Attempt { is_saved: Bool, message: Text }

// Each of the `faults` lets that many calls to the disk through, and then fails one.
fn attempt_new_ascent(take faults: List<Int>) -> Attempt {
  Fs.failing_calls = faults
  var attempt = Attempt { is_saved: true, message: "" }
  save_ascent("new") catch e { attempt = Attempt { is_saved: false, message: "{e}" } }
  Fs.failing_calls = []
  attempt
}

fn Attempt.names(self, path: Str) -> Bool { @message.contains("\"{path}\"") }

fn expect_no_card_beside_another_sound() {
  if Fs.files.has("out/card.svg") and Fs.files.has("out/sound.wav") {
    expect has_pair("out", "old") or has_pair("out", "new")
  }
}

// A run that fails for lack of room still clears up, and doesn't lose what the last one kept.
fn expect_next_runs_to_recover(before: Files) {
  Fs.free_bytes = 0
  expect save("out", "a card for which there is no room at all", _ => {}) fails _
  expect Fs.files == before
    or has_only_pair("new")
    or before.is_empty() and Fs.files.size == 1 and holds("out/sound.wav", "new sound")

  Fs.free_bytes = 1000
  save_ascent("next")
  expect has_only_pair("next")
}

test "whichever call fails, the new pair is saved or the folder is as it was, and it says which" {
  before = each_old_folder()
  step = each(0..=most_steps)
  attempt = attempt_new_ascent([step])
  if attempt.is_saved {
    expect has_pair("out", "new")
    for path, _ in Fs.files { expect not path.starts_with("out/.") or attempt.names(path) }
  } else {
    expect step < most_steps and Fs.files == before
    expect attempt.names("out/card.svg")
      or attempt.names("out/sound.wav")
      or attempt.message.contains("card.svg and sound.wav")
    expect not attempt.message.contains("out/.")
  }
}

test "whichever two calls fail, each old file is in its place or where the message says" {
  before = each_old_folder()
  attempt = attempt_new_ascent([each(0..most_steps), each(0..most_steps)])
  expect_no_card_beside_another_sound()
  for path, _ in Fs.files { expect not path.starts_with("out/.") or attempt.names(path) }
  if attempt.is_saved {
    expect has_pair("out", "new")
  } else {
    for old_path, old_contents in before {
      expect Fs.files.any((path, contents) => {
        contents == old_contents and (path == old_path or attempt.names(path))
      })
    }
  }

  expect_next_runs_to_recover(before)
}

const most_changes = 40  // More than a save makes, even if it has to be undone.

test "a power cut, even while a save is being undone, leaves what the next run can clear" {
  before = each_old_folder()
  Fs.failing_changes = [each(0..=most_changes)]
  Disk.power_loss_after = each(0..=most_changes)
  _ = tries_new_ascent()
  Fs.failing_changes = []
  Disk.restart(each(0..4))
  expect_no_card_beside_another_sound()
  expect_next_runs_to_recover(before)
}
