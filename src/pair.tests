// These files are tiny, so that the tests can try a fault at every step of a save.
import file_details
import system { FakeDisk }

with Fs, Disk, FileInfo, FileControl = FakeDisk.new()

fn save_ascent(name: Str) {
  save("out", "{name} card", add => {
    add(name)
    add(" sound")
  })
}

fn holds(path: Str, contents: Str) -> Bool { Fs.files.get(path) == copy contents.bytes }

fn has_pair(folder: Str, name: Str) -> Bool {
  holds("{folder}/card.svg", "{name} card") and holds("{folder}/sound.wav", "{name} sound")
}

fn has_only_pair(name: Str) -> Bool { has_pair("out", name) and Fs.files.size == 2 }

fn tries_new_ascent() -> Bool {
  save_ascent("new") catch _ { return false }
  true
}

test "however full the disk is, the folder ends with the new pair or just as it was" {
  save_ascent("old")
  room = each(0..=17)
  Fs.free_bytes = room
  is_saved = tries_new_ascent()
  expect has_only_pair(if is_saved { "new" } else { "old" })
  expect is_saved or room < "new card".size + "new sound".size
}

const most_steps = 90  // More than a save takes, so the last fault comes too late.

test "whatever fails, one ascent is whole on the disk, and no card is beside another's sound" {
  save_ascent("old")
  (is_power_cut, step) = (each(false, true), each(0..=most_steps))
  if is_power_cut { Disk.power_loss_after = step } else { Fs.failing_calls = [step] }
  is_saved = tries_new_ascent()
  expect is_saved or step < most_steps
  Fs.failing_calls = []
  if is_power_cut { Disk.restart(each(0..4)) }

  if is_saved { expect has_pair("out", "new") }
  if Fs.files.has("out/card.svg") {
    expect has_pair("out", "old") or has_pair("out", "new")
  } else {
    for wanted in ["new card", "new sound"] {
      expect Fs.files.any((_, contents) => contents == wanted.bytes)
    }
  }

  // Whatever was left doesn't get in the way of the next run, which clears it away.
  save_ascent("next")
  expect has_only_pair("next")
}

fn each_file() -> Str { each("card.svg", "sound.wav") }

test "either file keeps its permissions when it's replaced" {
  save_ascent("old")
  (name, mode) = (each_file(), each(0o600, 0o640, 0o666))
  file_details.chmod("out/{name}", mode)
  save_ascent("new")
  expect has_only_pair("new")
  expect file_details.metadata("out/{name}", false)?.mode == mode
}

type Obstacle = read_only | link_within | link_outside | folder

test "if either name isn't a file that may be written, nothing changes anywhere" {
  save_ascent("old")
  (name, obstacle) = (each_file(), each(Obstacle.all))
  path: Path = "out/{name}"
  match obstacle {
    :read_only => file_details.chmod(path, 0o444)
    :link_within => {
      io.rename(path, "out/kept")
      file_details.make_symlink("kept", path)
    }
    :link_outside => {
      io.rename(path, "kept")
      file_details.make_symlink("../kept", path)
    }
    :folder => {
      io.remove(path)
      io.make_folders(path)
    }
  }

  (files, names) = (copy Fs.files, io.list_names("out"))
  expect save_ascent("new") fails _
  expect Fs.files == files and io.list_names("out") == names
}

test "a draft that's deleted during the run doesn't cost the old pair" {
  save_ascent("old")
  name = each_file()
  var message = ""
  save("out", "new card", add => {
    add("new sound")
    io.remove("out/.{name}.draft")
  }) catch e {
    message = "{e}"
  }

  expect has_only_pair("old")
  expect message.contains("out/{name}")
}
