// Replaces the card and the sound in a folder, and keeps the two a pair.
import io

// The old card goes first and the new one comes last. So even if this is cut short, a card is never
// left beside the sound of some other ascent.
pub fn save(folder: Path, card: Str, write_sound: fn(fn([u8]) fails io.Error) fails io.Error) {
  io.make_folders(folder)
  _lock = io.lock("{folder}/")
  io.remove("{folder}/card.svg")
  io.save_with("{folder}/sound.wav", write_sound)
  io.save("{folder}/card.svg", card)
}
