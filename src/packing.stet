// A token as a few bytes, which are quick to compare and take little room while it waits.
import leb128
import ./score { Token }
import ./voice { UnknownSound, Voice }

// The token's speed, its depth and then its words. Each row is stored as one more than itself, so
// that a 0 can end each word.
pub type Packed { bytes: List<u8> }

// A token with no words, at a speed of 100 and a depth of 0.
pub fn Packed.new() -> Packed { Packed { bytes: [100, 0] } }

// Replaces the token that's held. If this fails, pack another before it's read.
pub fn Packed.pack(edit self, token: Token, voice: Voice) fails UnknownSound {
  claim succeeds == token.fits(voice)

  @bytes.clear()
  leb128.put(edit @bytes, u64(token.speed))
  leb128.put(edit @bytes, u64(token.depth))
  for word in token.words {
    for row in word {
      if not 0 <= row < voice.sounds.size { fail :at_row(row) }
      leb128.put(edit @bytes, u64(row + 1))
    }

    @bytes.push(0)
  }
}

pub fn Packed.unpack(self) -> Token {
  var at = 0, word = List<Int>()
  speed = @read_number(edit at)
  var token = Token { words: [], depth: @read_number(edit at), speed }
  while at < @bytes.size {
    match @read_number(edit at) {
      0 => token.words.push(word.take())
      number => word.push(number - 1)
    }
  }

  token
}

fn Packed.read_number(self, edit at: Int) -> Int {
  Int(leb128.read(@bytes, edit at) else panic("the bytes come from pack"))
}
