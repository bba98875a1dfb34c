// Writes stereo sound as a 16-bit WAV file.

// The start of a file that will hold `frames` pairs of samples.
pub fn header(frames: u32, rate: u32) -> List<u8> {
  data_size = frames * 4
  var bytes = List<u8>()
  bytes.extend("RIFF")
  bytes.put_le32(36 + data_size)
  bytes.extend("WAVEfmt ")
  bytes.put_le32(16)  // The size of the format, which follows.
  bytes.put_le16(1)   // Plain samples.
  bytes.put_le16(2)   // Channels.
  bytes.put_le32(rate)
  bytes.put_le32(rate * 4)  // Bytes a second.
  bytes.put_le16(4)         // Bytes a frame.
  bytes.put_le16(16)        // Bits a sample.
  bytes.extend("data")
  bytes.put_le32(data_size)
  bytes
}

pub fn add_samples(edit bytes: List<u8>, samples: [F32]) {
  for sample in samples {
    bytes.put_le16(u16.wrap((F64(sample) * 32767.0).to_int_clamped(-32767, 32767)))
  }
}

test "a file gives its own size, and holds signed samples" {
  var bytes = header(1, 8000)
  add_samples(edit bytes, [1.0, -1.0])
  expect bytes.size == 48 and bytes.le32(4) == 40 and bytes.le32(24) == 8000 and bytes.le32(40) == 4
  expect bytes[44..] == [0xff, 0x7f, 0x01, 0x80]
}
