// These files are tiny, so that the tests can try a fault at every step of a save.
import file_details
import sockets { FakeSignals }
import system { FakeDisk }

with Fs, Disk, FileInfo, FileControl = FakeDisk.new(), Signals = FakeSignals.new()

fn try_ascent(name: Str) -> Outcome {
  save("out", "{name} card", add => {
    add(name)
    add(" sound")
  })
}

fn save_ascent(name: Str) {
  outcome = try_ascent(name)
  expect outcome.is_saved and outcome.problems.is_empty()
}

fn Outcome.message(self) -> Text { @problems.map(problem => "{problem}").join("\n") }

fn Outcome.names(self, path: Str) -> Bool { @message().contains("\"{path}\"") }

fn holds(path: Str, contents: Str) -> Bool { Fs.files.get(path) == copy contents.bytes }

fn has_pair(folder: Str, name: Str) -> Bool {
  holds("{folder}/card.svg", "{name} card") and holds("{folder}/sound.wav", "{name} sound")
}

fn has_only_pair(name: Str) -> Bool { has_pair("out", name) and Fs.files.size == 2 }

// First, what's already at the two names, or comes there during the save.

fn each_file() -> Str { each("card.svg", "sound.wav") }

test "either file keeps its permissions when it's replaced" {
  save_ascent("old")
  (name, mode) = (each_file(), each(0o600, 0o640, 0o666))
  file_details.chmod("out/{name}", mode)
  save_ascent("new")
  expect has_only_pair("new")
  expect file_details.metadata("out/{name}", false)?.mode == mode
}

type Obstacle = read_only | link_within | link_outside | folder

test "if either name isn't a file that may be written, nothing changes anywhere" {
  save_ascent("old")
  (name, obstacle) = (each_file(), each(Obstacle.all))
  path: Path = "out/{name}"
  match obstacle {
    :read_only => file_details.chmod(path, 0o444)
    :link_within => {
      io.rename(path, "out/kept")
      file_details.make_symlink("kept", path)
    }
    :link_outside => {
      io.rename(path, "kept")
      file_details.make_symlink("../kept", path)
    }
    :folder => {
      io.remove(path)
      io.make_folders(path)
    }
  }

  (files, names) = (copy Fs.files, io.list_names("out"))
  outcome = try_ascent("new")
  expect not outcome.is_saved and outcome.names("out/{name}")
  expect Fs.files == files and io.list_names("out") == names
}

test "a draft that's deleted during the run doesn't cost the old pair" {
  save_ascent("old")
  name = each_file()
  outcome = save("out", "new card", add => {
    add("new sound")
    io.remove("out/.{name}.draft")
  })

  expect has_only_pair("old")
  expect not outcome.is_saved and outcome.names("out/{name}")
}

test "a folder that takes a file's place during the run is left where it is" {
  save_ascent("old")
  name = each_file()
  outcome = save("out", "new card", add => {
    add("new sound")
    io.remove("out/{name}")
    io.make_folders("out/{name}")
    io.save("out/{name}/kept", "kept")
  })

  expect not outcome.is_saved and outcome.names("out/{name}")
  expect io.list_names("out") == ["card.svg", "sound.wav"] and holds("out/{name}/kept", "kept")
}

// The rest are about a disk that fails, and then about a power cut.

const most_steps = 170  // More than a save takes, so the last fault comes too late.

const most_changes = 30  // More than a save makes, so the last fault comes too late.

type Files = Map<Text, List<u8>>

// Both old files, either of them or neither.
fn each_old_folder() -> Files {
  var files = Files()
  if each(true, false) { files["out/card.svg"] = copy "old card".bytes }
  if each(true, false) { files["out/sound.wav"] = copy "old sound".bytes }
  files
}

fn begin_with(files: Files) {
  io.remove_tree("out")
  io.make_folders("out")
  for path, contents in files { Fs.write_file(path, contents) }
}

fn expect_no_card_beside_another_sound() {
  if Fs.files.has("out/card.svg") and Fs.files.has("out/sound.wav") {
    expect has_pair("out", "old") or has_pair("out", "new")
  }
}

// Whatever was left doesn't get in the way of the next save, which clears it away.
fn expect_next_save_to_clear_up() {
  save_ascent("next")
  expect has_only_pair("next")
}

// A run that fails for lack of room still clears up, and doesn't lose what the last one kept.
fn expect_next_runs_to_recover(before: Files) {
  Fs.free_bytes = 0
  expect not save("out", "a card for which there is no room at all", _ => {}).is_saved
  expect Fs.files == before
    or has_only_pair("new")
    or before.is_empty() and Fs.files.size == 1 and holds("out/sound.wav", "new sound")

  Fs.free_bytes = 1000
  expect_next_save_to_clear_up()
}

fn expect_hidden_files_to_be_named(attempt: Outcome) {
  for path, _ in Fs.files { expect not path.starts_with("out/.") or attempt.names(path) }
}

test "however full the disk is, the folder ends with the new pair or just as it was" {
  save_ascent("old")
  room = each(0..=17)
  Fs.free_bytes = room
  is_saved = try_ascent("new").is_saved
  expect has_only_pair(if is_saved { "new" } else { "old" })
  expect is_saved or room < "new card".size + "new sound".size
}

test "whichever call fails, the new pair is saved or the folder is as it was, and it says which" {
  before = each_old_folder()
  begin_with(before)
  step = each(0..=most_steps)
  Fs.failing_calls = [step]
  attempt = try_ascent("new")
  if attempt.is_saved {
    expect has_pair("out", "new")
    expect_hidden_files_to_be_named(attempt)
  } else {
    expect step < most_steps and Fs.files == before
    expect attempt.names("out/card.svg")
      or attempt.names("out/sound.wav")
      or attempt.message().contains("card.svg and sound.wav")
    expect not attempt.message().contains("out/.")
  }

  Fs.failing_calls = []
  expect_next_save_to_clear_up()
}

test "whichever two calls fail, each old file is in its place or where the message says" {
  (before, first) = (each_old_folder(), each(0..most_steps))
  for second in 0..most_steps {
    begin_with(before)
    Fs.failing_calls = [first, second]
    attempt = try_ascent("new")
    if not Fs.failing_calls.is_empty() { return }  // The save ended before the second fault.

    expect_no_card_beside_another_sound()
    expect_hidden_files_to_be_named(attempt)
    if attempt.is_saved {
      expect has_pair("out", "new")
    } else {
      for old_path, old_contents in before {
        expect Fs.files.any((path, contents) => {
          contents == old_contents and (path == old_path or attempt.names(path))
        })
      }
    }

    expect_next_runs_to_recover(before)
  }

  panic("the save took more than most_steps")
}

test "a finished save survives a power cut, and any other leaves one ascent whole on the disk" {
  save_ascent("old")
  change = each(0..=most_changes)
  Disk.power_loss_after = change
  is_saved = try_ascent("new").is_saved
  expect is_saved or change < most_changes
  Disk.restart(each(0..4))

  if is_saved { expect has_pair("out", "new") }
  if Fs.files.has("out/card.svg") {
    expect has_pair("out", "old") or has_pair("out", "new")
  } else {
    for wanted in ["new card", "new sound"] {
      expect Fs.files.any((_, contents) => contents == wanted.bytes)
    }
  }

  expect_next_save_to_clear_up()
}

test "a power cut, even while a save is being undone, leaves what the next run can clear" {
  (before, fault) = (each_old_folder(), each(0..=most_changes))
  begin_with(before)
  changes_before = Fs.changes_tried
  Fs.failing_changes = [fault]
  _ = try_ascent("new")
  changes = Fs.changes_tried - changes_before
  expect fault < most_changes or changes < most_changes
  Fs.failing_changes = []

  // The same again, with the power cut at each of those changes.
  begin_with(before)
  Fs.failing_changes = [fault]
  Disk.power_loss_after = each(0..=changes)
  _ = try_ascent("new")
  Fs.failing_changes = []
  Disk.restart(each(0..4))
  expect_no_card_beside_another_sound()
  expect_next_runs_to_recover(before)
}
