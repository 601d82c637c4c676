// Replaces the card and the sound in a folder, and keeps the two a pair.
//
// The new files are written as drafts. Then the old ones are set aside, and the drafts take their
// place. The old card goes first and the new one comes last, so however a save is cut short, a card
// is never beside another ascent's sound, and a folder with a card has nothing to put back.
import io
import system { unquoted_line }
import tasks
import unix { SignalKind }
import ./stopping { Stop }

const card_name = "card.svg"
const sound_name = "sound.wav"

// A card that had no sound is set aside under a name of its own. That's how a later run can tell
// that any sound there is new.
table Hidden  | path: Str          | file: Str  | is_old: Bool {
  card_draft  | ".card.svg.draft"  | card_name  | false
  sound_draft | ".sound.wav.draft" | sound_name | false
  old_card    | ".card.svg.aside"  | card_name  | true
  lone_card   | ".card.svg.alone"  | card_name  | true
  old_sound   | ".sound.wav.aside" | sound_name | true
}

// These are in no order that matters. Where one does, `card_first` or `card_last` says so.
const drafts: List<Hidden> = Hidden.all.filter(hidden => not hidden.is_old)
const old_files: List<Hidden> = Hidden.all.filter(hidden => hidden.is_old)

// The order in which files have to leave their place.
fn card_first(files: [Hidden]) -> List<Hidden> {
  files.sorted_by(hidden => hidden.file != card_name)
}

// The order in which they have to take it.
fn card_last(files: [Hidden]) -> List<Hidden> {
  files.sorted_by(hidden => hidden.file == card_name)
}

pub data Outcome {
  is_saved: Bool,
  problems: List<LogLine>,     // Why it wasn't, and where anything is that's left hidden.
  signal: SignalKind? = none,  // One that came meanwhile, and should now end the program.
}

pub fn save(
  path: Path,
  card: Str,
  write_sound: fn(fn([u8]) fails io.Error) fails io.Error,
) -> Outcome {
  folder = io.Folder.open_or_create(path) catch e { return cannot_begin(e) }
  _lock = folder.lock() catch e { return cannot_begin(e) }

  // Until now a signal could simply end the program, since it had nothing in the folder.
  (outcome, signal) =
    stopping.hold_off((edit stop) => replace_or_clear_up(folder, edit stop, card, write_sound))
  Outcome { ..outcome, signal }
}

// A signal can only cut short the writing of the drafts. Every other step is finished first.
fn replace_or_clear_up(
  folder: io.Folder,
  edit stop: Stop,
  card: Str,
  write_sound: fn(fn([u8]) fails io.Error) fails io.Error,
) -> Outcome {
  var outcome = Outcome { is_saved: false, problems: [] }
  {
    clear_half_done_save(folder)
    stop.allow(() => write_drafts(folder, card, write_sound))
    replace_pair(folder)
    outcome.is_saved = true
  } catch e {
    // :canceled means that a signal stopped the writing, which isn't a problem to report.
    if e.reason != :canceled { outcome.problems.push("can't save {e}") }
    for draft in drafts {
      discard(folder, draft) catch _ {}
    }
  }

  outcome.problems.append(leftovers(folder))
  outcome
}

fn cannot_begin(error: io.Error) -> Outcome {
  Outcome { is_saved: false, problems: ["can't save card.svg and sound.wav: {error}"] }
}

// A run that was killed, or couldn't undo its work, may have left one.
fn clear_half_done_save(folder: io.Folder) {
  for draft in drafts { discard(folder, draft) }
  if has(folder, card_name) { discard_old_files(folder) } else { put_back_old_files(folder) }
}

fn write_drafts(
  folder: io.Folder,
  card: Str,
  write_sound: fn(fn([u8]) fails io.Error) fails io.Error,
) {
  check_writable(folder)
  naming_errors(folder, card_name, () => folder.stage(card_name, card, at: Hidden.card_draft.path))
  naming_errors(folder, sound_name, () => {
    folder.stage_with(sound_name, at: Hidden.sound_draft.path, add => write_sound(piece => {
      fail_if_stopped(folder)
      add(piece)
    }))
  })
}

// This is how a signal stops a long sound. `Stop.allow` waits for one in another task, and then
// cancels this one. Yielding lets that task run, and returns false after the cancel.
fn fail_if_stopped(folder: io.Folder) {
  if not tasks.yield_now() { fail folder.error(sound_name, :canceled) }
}

// A rename would move even a read-only file, a link or a folder.
fn check_writable(folder: io.Folder) {
  for name in [card_name, sound_name] {
    if has(folder, name) {
      naming_errors(folder, name, () => { _ = folder.open_to_write(name, create: false) })
    }
  }
}

fn replace_pair(folder: io.Folder) {
  check_writable(folder)  // The folder may have changed while a long sound was written.
  old_card: Hidden = if has(folder, sound_name) { :old_card } else { :lone_card }

  var placed = List<Hidden>()
  {
    for old_file in card_first([old_card, :old_sound]) {
      if has(folder, old_file.file) {
        naming_errors(folder, old_file.file, () => folder.rename(old_file.file, old_file.path))
      }
    }

    for draft in card_last(drafts) {
      placed.push(draft)  // A rename can fail after it has moved the file.
      unhide(folder, draft)
    }
  } catch e {
    {
      for draft in reverse placed { folder.remove(draft.file) }
      put_back_old_files(folder)
    } catch _ {}  // The first failure is the one to report, along with the leftovers.

    fail e
  }

  discard_old_files(folder) catch _ {}  // The pair is saved, even if there are leftovers.
}

fn put_back_old_files(folder: io.Folder) {
  if has_hidden(folder, :lone_card) {
    naming_errors(folder, sound_name, () => folder.remove(sound_name))
  }

  for old_file in card_last(old_files) {
    if has_hidden(folder, old_file) { unhide(folder, old_file) }
  }
}

// The card goes first, so that it can never be put back without its sound.
fn discard_old_files(folder: io.Folder) {
  for old_file in card_first(old_files) { discard(folder, old_file) }
}

fn leftovers(folder: io.Folder) -> List<LogLine> {
  var lines = List<LogLine>()
  for hidden in Hidden.all {
    state = (if has_hidden(folder, hidden) { "is" } else { continue }) catch _ { "may be" }
    what = if hidden.is_old { "the old" } else { "a draft of" }
    place = quoted_line(folder.name_of(hidden.path))
    lines.push("{unquoted_line("{what} {hidden.file} {state}")} left at {place}")
  }

  lines
}

// Runs `step`, and makes any failure name this file, and not a hidden one that nobody knows.
fn naming_errors<R>(folder: io.Folder, name: Str, step: fn() -> R fails io.Error) -> R {
  step() catch e { fail folder.error(name, e.reason) }
}

fn has(folder: io.Folder, name: Str) -> Bool {
  naming_errors(folder, name, () => folder.exists(name))
}

fn has_hidden(folder: io.Folder, hidden: Hidden) -> Bool {
  naming_errors(folder, hidden.file, () => folder.exists(hidden.path))
}

fn unhide(folder: io.Folder, hidden: Hidden) {
  naming_errors(folder, hidden.file, () => folder.rename(hidden.path, hidden.file))
}

// A draft that comes back after a power cut does no harm, so stopping needn't wait for a sync.
fn discard(folder: io.Folder, hidden: Hidden) {
  if has_hidden(folder, hidden) {
    naming_errors(folder, hidden.file, () => folder.remove(hidden.path, durable: hidden.is_old))
  }
}
