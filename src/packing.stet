// A token as a few bytes, which are quick to compare and take little room while it waits.
import leb128
import ./score { Token }
import ./voice { UnknownSound, Voice }

// Replaces `bytes` with the token's speed, its depth and then its words. Each row is stored as one
// more than itself, so that a 0 can end each word.
pub fn pack(token: Token, voice: Voice, edit bytes: List<u8>) fails UnknownSound {
  claim succeeds == token.fits(voice)

  bytes.clear()
  leb128.put(edit bytes, u64(token.speed))
  leb128.put(edit bytes, u64(token.depth))
  for word in token.words {
    for row in word {
      if not 0 <= row < voice.sounds.size { fail :at_row(row) }
      leb128.put(edit bytes, u64(row + 1))
    }

    bytes.push(0)
  }
}

pub fn unpack(bytes: [u8]) -> Token {
  var at = 0, word = List<Int>()
  speed = read_number(bytes, edit at)
  var token = Token { words: [], depth: read_number(bytes, edit at), speed }
  while at < bytes.size {
    match read_number(bytes, edit at) {
      0 => token.words.push(word.take())
      number => word.push(number - 1)
    }
  }

  token
}

fn read_number(bytes: [u8], edit at: Int) -> Int {
  Int(leb128.read(bytes, edit at) else panic("the bytes come from pack"))
}
