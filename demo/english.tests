import patter { Batch, Token }
import ../tests/listening { peak }

test "stops and diphthongs take two rows each" {
  voice = Voice.new(sounds(), 16_000)
  expect pronounce(voice, ["g eh t", "n ey m"]) == voice.spell(["-g g eh -t t", "n eh ~y m"])
}

// The greatest sample in any pair of sounds.
fn loudest_transition(depth: Size, speed: Int) -> Int {
  var batch = Batch.new(Voice.new(sounds())), loudest = 0
  count = batch.voice.sounds.size
  tickets = List.filled_by(count * count, pair => {
    batch.submit(Token { words: [[pair / count, pair % count]], depth, speed }, 0)
  })

  for ticket in tickets {
    speech = batch.collect(ticket) else panic("it was submitted")
    loudest = max(loudest, peak(speech.samples))
  }

  loudest
}

// A steady vowel peaks at about 10,000.
test "no change from one sound to another clicks" {
  set_time_limit(120s)
  expect loudest_transition(0, 300) < 12_000
}

test "nothing clips, even in deep code at top speed" {
  set_time_limit(120s)
  expect loudest_transition(each(3, 14, 25), 1000) < 32_767
}
