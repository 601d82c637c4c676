// Writes 16-bit stereo WAV files, a piece at a time.

pub const frames_per_second = 48_000
const bytes_per_frame = 4

// The format counts a file's bytes in 32 bits.
pub type FrameCount = Int where 0 <= it <= (0xffff_ffff - 36) / bytes_per_frame

// A sample is at full scale at -1 and 1.
pub data Frame { left: F64 = 0.0, right: F64 = 0.0 }

pub fn header(frames: FrameCount) -> List<u8> {
  var bytes = copy "RIFF".bytes
  bytes.put_le32(u32(36 + frames * bytes_per_frame))
  bytes.extend("WAVEfmt ")
  bytes.put_le32(16)  // The size of the six fields that follow.
  bytes.put_le16(1)   // Uncompressed.
  bytes.put_le16(2)   // Channels.
  bytes.put_le32(frames_per_second)
  bytes.put_le32(frames_per_second * bytes_per_frame)
  bytes.put_le16(bytes_per_frame)
  bytes.put_le16(16)  // Bits in a sample.
  bytes.extend("data")
  bytes.put_le32(u32(frames * bytes_per_frame))
  bytes
}

pub fn encode(frames: [Frame]) -> List<u8> {
  var bytes = List<u8>()
  bytes.reserve(frames.size * bytes_per_frame)
  for frame in frames {
    bytes.put_le16(quantize(frame.left))
    bytes.put_le16(quantize(frame.right))
  }

  bytes
}

fn quantize(sample: F64) -> u16 {
  u16.wrap((sample * 32_767.0).round().to_int_clamped(-32_767, 32_767))
}
