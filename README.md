# patter
A Stet package that synthesizes code as speech ahead of time, so that a programmer who listens at high speed never waits for a word. Sixteen SIMD lanes each speak one token, by passing buzz and hiss through five resonant filters, and take the next token when they finish. Pitch marks nesting depth, and the tokens nearest the cursor go first.

You supply the tokens as speech sounds, and a table of those sounds. You get 16-bit mono samples and word boundaries. The package uses no clock, thread, file or audio device.

## Using it
Add it with `stet add PATH speech/patter`, where PATH is this folder.

```stet
import speech/patter { Batch, Length, Resonance, Sound, Token, Voice }

fn voiced(name: Str, first: Int, second: Int) -> Sound {
  Sound {
    name,
    length: Length { usual: 120ms, minimum: 25ms },
    buzz: 10,
    resonances: [
      Resonance { frequency: first, bandwidth: 80 },
      Resonance { frequency: second, bandwidth: 100 },
      Resonance { frequency: 2700, bandwidth: 140 },
      Resonance { frequency: 3500, bandwidth: 200 },
      Resonance { frequency: 4500, bandwidth: 250 },
    ],
  }
}

fn main() {
  voice = Voice.new([voiced("aa", 720, 1180), voiced("iy", 290, 2200)])
  var batch = Batch.new(voice)

  // `i_e` on line 41 and `e` on line 90, at three times the usual pace.
  near = batch.submit(Token { words: voice.spell(["aa iy", "iy"]), depth: 2, speed: 300 }, 41)
  far = batch.submit(Token { words: voice.spell(["iy"]), speed: 300 }, 90)
  batch.move_cursor(40)
  batch.work()
  batch.cancel(far)

  if batch.collect(near) is some(heard) {
    // Prints "2688 samples, with words at [0, 1792]".
    Console.print("{heard.samples.size} samples, with words at {heard.words.map(w => w.start)}")
  }
}
```

| Call | What it does |
|-|-|
| `Voice.new(sounds, sample_rate, pitch)` | Checks and tunes a table. The rate is 22,050 by default, and the pitch starts at 100 Hz and rises by 12 for each level, up to 400. |
| `voice.spell(words)` | Turns the names of sounds into the rows that a `Token` holds. |
| `submit(token, position)` | Queues a token and returns its ticket. It fails if the table lacks one of its rows. |
| `move_cursor(position)` | Says where the listener is. |
| `work(max_frames)` | Works ahead, for at most that many frames of 32 samples, or with no argument until all is made. A frame takes about a microsecond. |
| `collect(ticket)` | Delivers a token. If it isn't ready, it takes the first free lane and is finished now. |
| `cancel(ticket)`, `cancel_all()` | Drops tokens, whether they're waiting, half made or ready. |
| `has(ticket)`, `is_ready(ticket)`, `is_idle()` | Say whether a token is still owed, whether it's made, and whether all work is done. |

Finished speech stays in memory until it's collected or canceled, at 2.6 MB for each minute. To change speed, cancel the tokens and submit them again. src/sounds.stet explains each column of the table.

## The demo
demo/ reads five lines of Python into a WAV file. Its english.stet is a full table to start from. That was checked on spectrograms and not by ear, so expect to adjust it.

    stet build demo/main.stet -o tmp/demo
    tmp/demo tmp/code.wav --speed 300

## Speed
bench/main.stet speaks 20,000 tokens. On one core of a shared Xeon, a sample takes 1.5 to 2.4 ns with AVX-512 and 2 to 2.7 ns with AVX2, against 11 to 16 ns for the plain version in tests/plain.stet. That's about 20,000 times as fast as it's heard. With a million tokens queued, the first one after a jump is ready in about 0.3 ms.

## What's proved
- When a token is laid out, it keeps all its sounds in order, and each gets at least its listed minimum at any speed. A higher speed never makes a sound longer.
- The layout has a span for each word, and they cover it with no gap or overlap. A finished buffer has exactly as many samples as its layout.
- Whatever calls are made, a canceled token is never delivered, and no token is delivered twice. `collect` never answers that any other token is gone (proved.stet).
- The queue's search finds a waiting token that's as near the cursor as any.
- Deeper code is given a higher pitch, until the voice's highest is reached.

These are about calls that return.

## What's only tested
- A token sounds the same whichever tokens share its batch. Its samples, their count and its word boundaries equal the plain version's exactly, under generated sequences of calls and in optimized builds. That's also what shows that a ticket gets its own token's speech, and that `collect` finishes.
- A canceled token leaves nothing ringing in its lane.
- A free lane takes the token that the search found.
- What's heard has the listed loudness, resonances and pitch.
- With the English table and the default pitches, no pair of sounds clips, or peaks above twice the loudest sound spoken alone, and a burst is heard after any sound. test/pairs.sh tries every pair at 575 mixes of rate, depth and speed, with rates from 16,000 to 192,000. A table of your own has no such bound, so try its pairs as tests/pairs.stet does.

## What's checked at run time
`Voice.new` fails if a name is repeated, or a resonance's frequency or bandwidth isn't below half the sample rate. A number outside its type's range is the caller's mistake, and panics. Sample rates go from 8,000 to 192,000, pitches up to 1,000 Hz, and a sound's usual length up to an hour, with a minimum that's no longer.
