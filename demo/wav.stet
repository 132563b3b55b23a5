// Writes 16-bit mono samples in the WAV format.

pub fn encode(samples: [i16], sample_rate: Int) -> List<u8> {
  var out = List<u8>()
  out.extend("RIFF")
  out.put_le32(u32(36 + 2 * samples.size))
  out.extend("WAVEfmt ")
  out.put_le32(16)  // The size of the format's fields.
  out.put_le16(1)   // PCM.
  out.put_le16(1)   // Channels.
  out.put_le32(u32(sample_rate))
  out.put_le32(u32(2 * sample_rate))  // Bytes in a second.
  out.put_le16(2)                     // Bytes in a sample.
  out.put_le16(16)                    // Bits in a sample.
  out.extend("data")
  out.put_le32(u32(2 * samples.size))
  for sample in samples { out.put_le16(u16.wrap(sample)) }
  out
}
