import ../tests/helpers/short_sounds { small_voice }

fn are_shared(first: Token, second: Token) -> Bool {
  voice = small_voice()
  var recordings = Recordings.new()
  recordings.share(first, voice) == recordings.share(second, voice)
}

const token = Token { words: [[0, 1], [2]], depth: 25, speed: 300 }

test "equal tokens share a recording" { expect are_shared(token, token) }

test "tokens that differ in any way don't" {
  other = each(
    Token { ..token, depth: 24 },
    Token { ..token, speed: 300 + 256 },
    Token { ..token, words: [[0, 1], [1]] },
    Token { ..token, words: [[0], [1, 2]] },
    Token { ..token, words: [[0, 1, 2]] },
    Token { ..token, words: [[0, 1], [2], []] },
  )

  expect not are_shared(token, other)
}

test "a recording is dropped with its last token" {
  voice = small_voice()
  var recordings = Recordings.new()
  ids = [recordings.share(token, voice), recordings.share(token, voice)]
  recordings.release(ids[0])
  expect recordings.has(ids[1])
  recordings.release(ids[1])
  expect not recordings.has(ids[1])
}
