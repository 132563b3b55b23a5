import ../tests/helpers/short_sounds { ShortToken, small_voice, vowel }
import ./sounds { Sound }

fn round_trip(token: Token, voice: Voice) -> Token {
  var packed = Packed.new()
  packed.pack(token, voice)
  packed.unpack(proof_only(token))
}

test "a token is unpacked as it was" (short: ShortToken) {
  expect round_trip(short.token(), small_voice()) == short.token()
}

test "numbers that need several bytes are kept whole" {
  voice = Voice.new(List.filled_by(257, row => Sound { ..vowel(), name: "{row}" }), 10_000)
  token = Token { words: [[126, 127, 255, 256], []], depth: 1 << 56, speed: Int.max_value() }
  expect round_trip(token, voice) == token
}

test "a row outside the table is refused" {
  row = each(Int.min_value(), -1, 3, Int.max_value())
  expect round_trip(Token { words: [[0], [1, row]] }, small_voice()) fails :at_row(_)
}
