// Replaces the card and the sound in a folder, and keeps the two a pair.
//
// The new files are written as drafts. Then the old ones are set aside, and the drafts take their
// place. The old card goes first and the new one comes last, so however a save is cut short, a card
// is never beside another ascent's sound, and a folder with a card has nothing to put back.
import io
import system { unquoted_line }
import tasks
import unix { SignalKind }
import ./stopping { Stop }

const card_name = "card.svg"
const sound_name = "sound.wav"

// A card that had no sound is set aside under a name of its own. That's how a later run can tell
// that any sound there is new.
table Hidden  | path: Str          | file: Str  | is_old: Bool {
  card_draft  | ".card.svg.draft"  | card_name  | false
  sound_draft | ".sound.wav.draft" | sound_name | false
  old_card    | ".card.svg.aside"  | card_name  | true
  lone_card   | ".card.svg.alone"  | card_name  | true
  old_sound   | ".sound.wav.aside" | sound_name | true
}

pub data Outcome {
  is_saved: Bool,
  problems: List<LogLine>,     // Why it wasn't, and where anything is that's left hidden.
  signal: SignalKind? = none,  // One that came meanwhile, and should now end the program.
}

pub fn save(
  path: Path,
  card: Str,
  write_sound: fn(fn([u8]) fails io.Error) fails io.Error,
) -> Outcome {
  folder = io.Folder.open_or_create(path) catch e { return cannot_begin(e) }
  _lock = folder.lock() catch e { return cannot_begin(e) }

  // Until now a signal could simply end the program, since it had nothing in the folder.
  (outcome, signal) =
    stopping.hold_off((edit stop) => save_in(folder, edit stop, card, write_sound))
  Outcome { ..outcome, signal }
}

fn save_in(
  folder: io.Folder,
  edit stop: Stop,
  card: Str,
  write_sound: fn(fn([u8]) fails io.Error) fails io.Error,
) -> Outcome {
  var outcome = Outcome { is_saved: false, problems: [] }
  {
    clear_half_done_save(folder)
    stop.allow(() => write_drafts(folder, card, write_sound))
    replace_pair(folder)
    outcome.is_saved = true
  } catch e {
    if e.reason != :canceled { outcome.problems.push("can't save {e}") }
    for draft in [Hidden.card_draft, :sound_draft] {
      discard(folder, draft) catch _ {}
    }
  }

  outcome.problems.append(leftovers(folder))
  outcome
}

fn cannot_begin(error: io.Error) -> Outcome {
  Outcome { is_saved: false, problems: ["can't save card.svg and sound.wav: {error}"] }
}

// A run that was killed, or couldn't undo its work, may have left one.
fn clear_half_done_save(folder: io.Folder) {
  for draft in [Hidden.card_draft, :sound_draft] { discard(folder, draft) }
  if has(folder, card_name) { discard_old_files(folder) } else { put_back_old_files(folder) }
}

fn write_drafts(
  folder: io.Folder,
  card: Str,
  write_sound: fn(fn([u8]) fails io.Error) fails io.Error,
) {
  check_writable(folder)
  saving(folder, card_name, () => folder.stage(card_name, card, at: Hidden.card_draft.path))
  saving(folder, sound_name, () => {
    folder.stage_with(sound_name, at: Hidden.sound_draft.path, add => write_sound(piece => {
      if not tasks.yield_now() { fail folder.error(sound_name, :canceled) }
      add(piece)
    }))
  })
}

// A rename would move even a read-only file, a link or a folder.
fn check_writable(folder: io.Folder) {
  for name in [card_name, sound_name] {
    if has(folder, name) {
      saving(folder, name, () => { _ = folder.open_to_write(name, create: false) })
    }
  }
}

fn replace_pair(folder: io.Folder) {
  check_writable(folder)  // The folder may have changed while a long sound was written.
  old_card: Hidden = if has(folder, sound_name) { :old_card } else { :lone_card }

  var placed = List<Hidden>()
  {
    for old_file in [old_card, :old_sound] {
      if has(folder, old_file.file) {
        saving(folder, old_file.file, () => folder.rename(old_file.file, old_file.path))
      }
    }

    for draft in [Hidden.sound_draft, :card_draft] {
      placed.push(draft)  // A rename can fail after it has moved the file.
      unhide(folder, draft)
    }
  } catch e {
    {
      for draft in reverse placed { folder.remove(draft.file) }
      put_back_old_files(folder)
    } catch _ {}  // The first failure is the one to report, along with the leftovers.

    fail e
  }

  discard_old_files(folder) catch _ {}  // The pair is saved, even if there are leftovers.
}

fn put_back_old_files(folder: io.Folder) {
  if has_hidden(folder, :lone_card) { saving(folder, sound_name, () => folder.remove(sound_name)) }
  for old_file in [Hidden.old_sound, :old_card, :lone_card] {
    if has_hidden(folder, old_file) { unhide(folder, old_file) }
  }
}

// The card goes first, so that it can never be put back without its sound.
fn discard_old_files(folder: io.Folder) {
  for old_file in [Hidden.old_card, :lone_card, :old_sound] { discard(folder, old_file) }
}

fn leftovers(folder: io.Folder) -> List<LogLine> {
  var lines = List<LogLine>()
  for hidden in Hidden.all {
    state = (if has_hidden(folder, hidden) { "is" } else { continue }) catch _ { "may be" }
    what = if hidden.is_old { "the old" } else { "a draft of" }
    place = quoted_line(folder.name_of(hidden.path))
    lines.push("{unquoted_line("{what} {hidden.file} {state}")} left at {place}")
  }

  lines
}

// A failure of `step` names this file, and not a hidden one that nobody knows.
fn saving<R>(folder: io.Folder, name: Str, step: fn() -> R fails io.Error) -> R {
  step() catch e { fail folder.error(name, e.reason) }
}

fn has(folder: io.Folder, name: Str) -> Bool { saving(folder, name, () => folder.exists(name)) }

fn has_hidden(folder: io.Folder, hidden: Hidden) -> Bool {
  saving(folder, hidden.file, () => folder.exists(hidden.path))
}

fn unhide(folder: io.Folder, hidden: Hidden) {
  saving(folder, hidden.file, () => folder.rename(hidden.path, hidden.file))
}

// A draft that comes back after a power cut does no harm, so stopping needn't wait for a sync.
fn discard(folder: io.Folder, hidden: Hidden) {
  if has_hidden(folder, hidden) {
    saving(folder, hidden.file, () => folder.remove(hidden.path, durable: hidden.is_old))
  }
}
