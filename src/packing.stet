// A token as a few bytes, which are quick to compare and take little room while it waits.

part proofs/packing

import leb128
import ./score { Token }
import ./voice { UnknownSound, Voice }

// The token's speed, its depth and then its words. Each row is stored as one more than itself, so
// that a 0 can end each word.
pub type Packed { bytes: List<u8> }

pub spec fn Packed.encodes(self, token: Token) -> Bool {
  opaque

  has_small_rows(token.words) and @bytes == encoded(all_numbers(token))
}

// Two tokens are packed alike only if they're equal, and equal ones always are.
pub proof fn packed_alike(a: Packed, a_token: Token, b: Packed, b_token: Token) {
  require a.encodes(a_token), b.encodes(b_token)
  claim (a == b) == (a_token == b_token)

  if a == b {
    encoded_differ(all_numbers(a_token), all_numbers(b_token))
    words_read_back(a_token.words)
    words_read_back(b_token.words)
  }
}

// A token with no words, at a speed of 100 and a depth of 0.
pub fn Packed.new() -> Packed { Packed { bytes: [100, 0] } }

// Replaces the token that's held. If this fails, pack another before it's read.
pub fn Packed.pack(edit self, token: Token, voice: Voice) fails UnknownSound {
  claim succeeds == token.fits(voice)
  claim if succeeds { @encodes(token) }

  @bytes.clear()
  leb128.put(edit @bytes, u64(token.speed))
  leb128.put(edit @bytes, u64(token.depth))
  spec head = [Int(token.speed), Int(token.depth)]
  for at, word in token.words {
    invariant @bytes == encoded(head + numbers_of(token.words[..at]))

    spec earlier = head + numbers_of(token.words[..at])
    for done, row in word {
      invariant @bytes == encoded(earlier + word[..done].map(each => each + 1))

      if not 0 <= row < voice.sounds.size { fail :at_row(row) }
      leb128.put(edit @bytes, u64(row + 1))
    }

    @bytes.push(0)
  }
}

pub fn Packed.unpack(self, packed: ProofOnly<Token>) -> Token {
  proved require @encodes(packed)
  claim result == packed

  spec numbers = all_numbers(packed)
  proof numbers_fit(packed)
  var at = 0, word = List<Int>()
  speed = @read_number(edit at, proof_only(numbers))
  var token = Token { words: [], depth: @read_number(edit at, proof_only(numbers[1..])), speed }
  spec var done = 2
  while at < @bytes.size {
    invariant 2 <= done <= numbers.size
      and 0 <= at <= @bytes.size
      and @bytes[at..] == encoded(numbers[done..])
    invariant token.speed == packed.speed and token.depth == packed.depth
    invariant token.words == read_words(numbers[2..done]).ended
      and word == read_words(numbers[2..done]).open

    match @read_number(edit at, proof_only(numbers[done..])) {
      0 => token.words.push(word.take())
      number => word.push(number - 1)
    }

    spec done += 1
  }

  proof words_read_back(packed.words)
  prove numbers[2..done] == numbers_of(packed.words)
  token
}

fn Packed.read_number(self, edit at: Int, left: ProofOnly<List<Int>>) -> Int {
  proved require 0 <= at <= @bytes.size and @bytes[at..] == encoded(left)
  proved require not left.is_empty() and are_in_range(left)
  claim result == left[0] and old at < at <= @bytes.size and @bytes[at..] == encoded(left[1..])

  proof first_reads_back(left)
  Int(leb128.read(@bytes, edit at) else panic("the bytes come from pack"))
}
