// Replaces the card and the sound in a folder, and keeps the two a pair.
import io

const card_name = "card.svg"
const sound_name = "sound.wav"
const card_draft = ".card.svg.draft"
const sound_draft = ".sound.wav.draft"

pub fn save(path: Path, card: Str, write_sound: fn(fn([u8]) fails io.Error) fails io.Error) {
  folder = io.Folder.open_or_create(path)
  _lock = folder.lock()

  // A rename would replace even a read-only file, so first see that each may be written.
  for name in [card_name, sound_name] {
    if folder.exists(name) { _ = folder.open_to_write(name, create: false) }
  }

  // The old pair isn't touched until all of the new one is on the disk.
  remove_drafts(folder)  // A run that was killed may have left some.
  {
    folder.stage(card_name, card, at: card_draft)
    folder.stage_with(sound_name, at: sound_draft, write_sound)
  } catch e {
    remove_drafts(folder) catch _ {}  // The first failure is the one to report.
    fail e
  }

  // The old card goes first and the new one comes last. So even if this is cut short, a card is
  // never left beside the sound of some other ascent.
  folder.remove(card_name)
  folder.rename(sound_draft, sound_name)
  folder.rename(card_draft, card_name)
}

fn remove_drafts(folder: io.Folder) {
  for draft in [card_draft, sound_draft] { folder.remove(draft) }
}
