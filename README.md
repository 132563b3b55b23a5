# patter
A Stet package that synthesizes code as speech ahead of time, so that a programmer who listens at high speed never waits for a word. Sixteen SIMD lanes each speak one token, by passing buzz and hiss through five resonant filters, and take the next token when they finish. Pitch marks nesting depth, and the tokens nearest the cursor go first. Code repeats itself, so tokens with the same words, depth and speed are made only once.

You supply the tokens as speech sounds, and a table of those sounds. You get 16-bit mono samples and word boundaries. The package uses no clock, thread, file or audio device.

## Using it
Add it with `stet add PATH speech/patter`, where PATH is this folder.

```stet
import speech/patter { Batch, Length, Resonance, Sound, Token, Voice }

fn voiced(name: Str, first: Int, second: Int) -> Sound {
  Sound {
    name,
    length: Length { usual: 120ms, minimum: 25ms },
    buzz: 10,
    resonances: [
      Resonance { frequency: first, bandwidth: 80 },
      Resonance { frequency: second, bandwidth: 100 },
      Resonance { frequency: 2700, bandwidth: 140 },
      Resonance { frequency: 3500, bandwidth: 200 },
      Resonance { frequency: 4500, bandwidth: 250 },
    ],
  }
}

fn main() {
  voice = Voice.new([voiced("aa", 720, 1180), voiced("iy", 290, 2200)])
  var batch = Batch.new(voice)

  // `i_e` on line 41 and `e` on line 90, at three times the usual pace.
  near = batch.submit(Token { words: voice.spell(["aa iy", "iy"]), depth: 2, speed: 300 }, 41)
  far = batch.submit(Token { words: voice.spell(["iy"]), speed: 300 }, 90)
  batch.move_cursor(40)
  batch.work()
  batch.cancel(far)

  if batch.collect(near) is some(heard) {
    // Prints "2688 samples, with words at [0, 1792]".
    Console.print("{heard.samples.size} samples, with words at {heard.words.map(w => w.start)}")
  }
}
```

| Call | What it does |
|-|-|
| `Voice.new(sounds, sample_rate, pitch)` | Checks and tunes a table. The rate is 22,050 by default, and the pitch starts at 100 Hz and rises by 12 for each level, up to 400. |
| `voice.spell(words)` | Turns the names of sounds into the rows that a `Token` holds. |
| `submit(token, position)` | Queues a token and returns its ticket. It fails if the table lacks one of its rows. |
| `move_cursor(position)` | Says where the listener is. |
| `work(max_frames)` | Works ahead, for at most that many frames of 32 samples, or with no argument until all is made. A frame takes about a microsecond or less. |
| `collect(ticket)` | Delivers a token. If it isn't ready, it takes the first free lane and is finished now. |
| `cancel(ticket)`, `cancel_all()` | Drops tokens, whether they're waiting, half made or ready. |
| `has(ticket)`, `is_ready(ticket)`, `is_idle()` | Say whether a token is still owed, whether it's made, and whether all work is done. |

Finished speech takes 2.6 MB for each minute. Equal tokens share one copy, which stays in memory until the last of them is collected or canceled. So submit a whole file at once, and not a line at a time. To change speed, cancel the tokens and submit them again. src/sounds.stet explains each column of the table.

## The demo
demo/ reads five lines of Python into a WAV file. Its english.stet is a full table to start from. That was checked on spectrograms and not by ear, so expect to adjust it.

    stet build demo/main.stet -o tmp/demo
    tmp/demo tmp/code.wav --speed 300

## Speed
bench/day.stet reads 50 made-up files of 12,000 tokens as an editor would, with jumps, edits and a change of speed in each. On one core of a shared Xeon, a file takes about 100 ms with AVX-512 and 175 ms with AVX2. About two thirds of that is the filters and their sources. Memory peaks at 88 MB, nearly all of it finished speech.

    stet build bench/day.stet -o tmp/day
    tmp/day --files 50

bench/main.stet times the package against the plain version in tests/plain.stet, which is six to ten times slower. With a million tokens queued, the first one after a jump is ready in about 0.1 ms.

## What's proved
- When a token is laid out, it keeps all its sounds in order, and each gets at least its listed minimum at any speed. A higher speed never makes a sound longer.
- The layout has a span for each word, and they cover it with no gap or overlap. A finished buffer has exactly as many samples as its layout.
- Whatever calls are made, a canceled token is never delivered, and no token is delivered twice. `collect` never answers that any other token is gone (proved.stet).
- The queue's search finds a waiting token that's as near the cursor as any. Adding or removing a token loses no other.
- The filters give the same samples in AVX2's order of work as in AVX-512's.
- Deeper code is given a higher pitch, until the voice's highest is reached.

These are about calls that return.

## What's only tested
- A token sounds the same whichever tokens share its batch. Its samples, their count and its word boundaries equal the plain version's exactly, under generated sequences of calls and in optimized builds. That's also what shows that a ticket gets its own token's speech, and that `collect` finishes.
- A token is packed into bytes while it waits, and is laid out just as it was submitted. Only equal tokens share their speech, and canceling one doesn't disturb the others.
- A canceled token leaves nothing ringing in its lane.
- The token that the search found leaves the queue, and is the next to start. Ties go as NOTES.md says.
- What's heard has the listed loudness, resonances and pitch.
- With the English table and the default pitches, no pair of sounds clips, or peaks above twice the loudest sound spoken alone, and a burst is heard after any sound. test/pairs.sh tries every pair at 575 mixes of rate, depth and speed, with rates from 16,000 to 192,000. A table of your own has no such bound, so try its pairs as tests/pairs.stet does.

## What's checked at run time
`Voice.new` fails if a name is repeated, or a resonance's frequency or bandwidth isn't below half the sample rate. A number outside its type's range is the caller's mistake, and panics. Sample rates go from 8,000 to 192,000, pitches up to 1,000 Hz, and a sound's usual length up to an hour, with a minimum that's no longer.
