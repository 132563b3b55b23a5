# patter
A Stet package that synthesizes code as speech ahead of time, so that a programmer who listens at high speed never waits for a word. Sixteen SIMD lanes each speak one token, by passing buzz and hiss through five resonant filters, and take the next token when they finish. Pitch marks nesting depth, and the tokens nearest the cursor go first. Code repeats itself, so tokens with the same words, depth and speed are made only once.

You supply the tokens as speech sounds, and a table of those sounds. You get 16-bit mono samples and word boundaries. The package uses no clock, thread, file or audio device.

## Using it
Add it with `stet add PATH speech/patter`, where PATH is this folder. Your program's `stet release` then needs nothing more. It proves the package's claims that your calls reach, which takes up to a minute the first time.

```stet
import speech/patter { Batch, Length, Resonance, Sound, Token, Voice }

fn voiced(name: Str, first: Int, second: Int) -> Sound {
  Sound {
    name,
    length: Length { usual: 120ms, minimum: 25ms },
    buzz: 10,
    resonances: [
      Resonance { frequency: first, bandwidth: 80 },
      Resonance { frequency: second, bandwidth: 100 },
      Resonance { frequency: 2700, bandwidth: 140 },
      Resonance { frequency: 3500, bandwidth: 200 },
      Resonance { frequency: 4500, bandwidth: 250 },
    ],
  }
}

fn main() {
  voice = Voice.new([voiced("aa", 720, 1180), voiced("iy", 290, 2200)])
  var batch = Batch.new(voice)

  // `i_e` on line 41 and `e` on line 90, at three times the usual pace.
  near = batch.submit(Token { words: voice.spell(["aa iy", "iy"]), depth: 2, speed: 300 }, 41)
  far = batch.submit(Token { words: voice.spell(["iy"]), speed: 300 }, 90)
  batch.move_cursor(40)
  batch.work()
  batch.cancel(far)

  if batch.collect(near) is some(heard) {
    // Prints "2688 samples, with words at [0, 1792]".
    Console.print("{heard.samples.size} samples, with words at {heard.words.map(w => w.start)}")
  }
}
```

| Call | What it does |
|-|-|
| `Voice.new(sounds, sample_rate, pitch)` | Checks and tunes a table. The rate is 22,050 by default, and the pitch starts at 100 Hz and rises by 12 for each level, up to 400. |
| `voice.spell(words)` | Turns the names of sounds into the rows that a `Token` holds. |
| `submit(token, position)` | Queues a token and returns its ticket. It fails if the table lacks one of its rows. |
| `move_cursor(position)` | Says where the listener is. |
| `set_budget(samples)`, `held_samples()` | Limit how many samples the batch holds, or with `none` remove the limit, and say how many it holds. |
| `work(max_frames)` | Works ahead, for at most that many frames of 32 samples, or with no argument until it's idle. A frame takes about a microsecond or less. |
| `collect(ticket)` | Delivers a token. If it isn't ready, it takes the first free lane and is finished now. |
| `preview(ticket)` | Gives what `collect` would, and leaves the token owed. |
| `cancel(ticket)`, `cancel_all()` | Drops tokens, whether they're waiting, half made or ready. |
| `has(ticket)`, `is_ready(ticket)`, `is_idle()` | Say whether a token is still owed, whether it's made, and whether all work is done. |

Finished speech takes 2.6 MB for each minute. Equal tokens share one copy, which with no budget stays in memory until the last of them is collected or canceled. So submit a whole file at once, and not a line at a time. To change speed, cancel the tokens and submit them again. To change voice, make a new batch and drop the old tickets, since another batch may mistake them for its own. src/sounds.stet explains each column of the table.

## Writing a table
Each sound needs its own name and five resonances. Every resonance, even a pause's, has to be within these limits, since beyond them a sound can crack at full scale beside another.

| | At least | At most | Otherwise `Voice.new` fails with |
|-|-|-|-|
| Frequency | 50 Hz | 45% of the sample rate | `resonance_too_low` or `resonance_too_high` |
| Bandwidth | 20 Hz | Just under half the sample rate | `resonance_too_narrow` or `resonance_too_wide` |

The failure names the sound. The English table needs a rate of 16,000. For 8,000, cap its frequencies at 3,600.

A pause is a row with no buzz or hiss. The sounds beside it still glide to and from its resonances, so give it a vowel's, and not placeholders. This one is safe with the English table:

```stet
pause = Sound {
  name: "_",
  length: Length { usual: 80ms, minimum: 10ms },
  resonances: [
    Resonance { frequency: 500, bandwidth: 200 },
    Resonance { frequency: 1500, bandwidth: 300 },
    Resonance { frequency: 2500, bandwidth: 300 },
    Resonance { frequency: 3300, bandwidth: 300 },
    Resonance { frequency: 3600, bandwidth: 300 },
  ],
}
```

## Hearing a line twice
Keep the line's tickets, and preview them as often as you like. `play` stands for your own audio output.

```stet
line = [["aa iy", "iy"], ["iy"]].map(words => {
  batch.submit(Token { words: voice.spell(words), speed: 300 }, 41)
})

for _ in 0..2 {
  for ticket in line {
    if batch.preview(ticket) is some(heard) { play(heard.samples) }
  }
}
```

A token that isn't ready is finished first, as it is by `collect`, and is then ready. Previewing a ready token only copies its speech, and changes nothing in the batch. It stays owed until you collect or cancel it, and after that its preview is `none`.

## Keeping only the nearest speech
A new batch has no budget, so working ahead makes and keeps the whole file. To keep only the minute that's nearest the cursor:

```stet
batch.set_budget(60 * voice.sample_rate)
batch.move_cursor(line)
while not batch.is_idle() { batch.work(300) }  // Handle the listener's keys in between.
Console.print("{batch.held_samples()} samples are held")
```

The *window* is the longest run of the owed tokens, nearest first, whose speech fits the budget. It reaches both ways from the cursor, and stops at the first token that doesn't fit. Equal tokens count once, and half-made speech counts at its full length.

- `work` makes the window's tokens and drops the others, farthest first. The batch is idle once just the window is ready, even if other tokens wait. Submitting and moving the cursor make and drop nothing, so call `work` after them.
- A dropped token goes back to waiting. Its ticket is still good, and it sounds the same when it's made again.
- You can `collect` any token, even one that's longer than the whole budget. Only during that call can the batch go over, and by no more than that token's length.
- You can `preview` any token too. The farthest speech is dropped to make room for it, which for a token outside the window may be the window's own. The next `work` puts that back, so move the cursor to a line that you want kept.
- A token that's longer than the whole budget isn't ready after a preview, and is made again each time. Nothing is dropped for it, and the batch goes over only during the call, as for `collect`.
- You can change the budget at any time, and `cancel_all` keeps it. Lowering it drops speech at once.

**What it costs.** Mostly time, since dropped speech is made again. With a minute's budget, bench/day.stet peaks at 13 MB in place of 88, and takes a little over twice as long. A budget that everything fits in adds 10 to 20%.
- A token that there's no room for is made while you wait, and no other is started beside it. With a budget of 0, the same run takes six times as long.
- The budget covers samples, at two bytes each, and not the queue or the word boundaries. A file of 100,000 different tokens takes 38 MB with a minute's budget, and 1.3 GB with none.
- Giving a budget to a batch that has none goes through all of its tokens, which takes about 20 ms for 100,000. Lowering one takes up to a microsecond for each token that it drops. Both are quickest before you submit.
- A preview makes all the room that it needs in the one call. If that means dropping a million repeats of one token, it takes about 0.4 s.
- A frame of work starts or drops at most 64 tokens, which takes up to about 50 microseconds with a million queued. While a gigabyte of speech was being freed, or with four million queued, an occasional frame took 1 to 4 ms.

## Limits
- **A repeat may be ready early.** It shares its twin's speech and takes no lane, so `is_ready` and `is_idle` can turn true after fewer frames than if each were made afresh.
- **There are no threads.** All the work is done inside your calls.
- **A sound has one gain at every pitch,** so it's louder when a harmonic lands on a resonance. With the English table, sounds are -2 to +1 dB from their rows at depth 0, -1 to +3 dB at depth 8, and -14 to +8 dB at depth 25. With a lowest pitch of 220 Hz they're -3 to +7 dB even at depth 0, and at 1,000 Hz some clip.
- **A token with no buzz sounds the same at every depth,** since hiss has no pitch. To mark the depth of a bracket or an operator, give it a voiced sound.
- **A ticket is only for its own batch.** Another batch takes it for one of its own if the two were submitted at the same position and in the same turn, and then previews, collects or cancels the wrong token.
- **The rule against cracks covers the English table alone.** Of 37,500 pairs from random speech-like tables, none peaked above both 15,000 and twice the loudest sound alone. But with very narrow or very wide bandwidths, or resonances below the pitch, even a quiet table that's within the limits can clip.
- **The rule against holes covers the English table alone,** within the range in How far a glide dips.
- **A token that's asked for waits for a free lane.** That's about 1.5 ms behind sixteen tokens of 25 words, and 80 ms behind sixteen of 1,000.
- **The closing fade is inside the last sound's length,** so up to 4 ms of that sound's minimum is fading.

## How far a glide dips
Take two English sounds that each have buzz or hiss, where the second glides. From 10 ms before their join up to the closing fade, no 20 ms is more than 8 dB below the quieter one's steady RMS level. That's for the default pitches, depths 0 to 8, speeds from 100 up and rates from 16,000 up. These are the deepest dips measured, over every such pair:

| Settings | Dip | Pair |
|-|-|-|
| **Inside that range** | | |
| The defaults, at depth 0 and speed 100 | 4.9 dB | `d w` |
| Rates of 16,000, 22,050, 44,100 and 48,000, at each depth and six speeds | 6.1 dB | `s w` |
| 36,000 random mixes of rate, depth and speed | 7.0 dB | `g zh` |
| **Beyond it,** changing one thing from those four rates' settings | | |
| Depths 9 to 25 | 8.7 dB | `aa ~y` |
| Speeds of 50 and 70 | 8.0 dB | `v s` |
| Speeds of 10 and 25 | 9.5 dB | `d v` |
| A lowest pitch of 220 Hz | 8.2 dB | `iy ao` |
| Rates of 8,000 and 11,025, with the frequencies capped at 45% | 10.3 dB | `d ~w` |

A `z` or a `zh` also wavers by up to about 7 dB on its own, as its hiss beats against its buzz. Later in a token than a pair reaches, that can now and then pass 8 dB.

## The demo
demo/ reads five lines of Python into a WAV file. Its english.stet is a full table to start from. That was checked on spectrograms and not by ear, so expect to adjust it.

    stet build demo/main.stet -o tmp/demo
    tmp/demo tmp/code.wav --speed 300

## Speed
bench/day.stet reads 50 made-up files of 12,000 tokens as an editor would, with jumps, edits and a change of speed in each. On one core of a shared Xeon, a file takes about 100 ms with AVX-512 and 175 ms with AVX2. About two thirds of that is the filters and their sources. Memory peaks at 88 MB, nearly all of it finished speech.

    stet build bench/day.stet -o tmp/day
    tmp/day --files 50
    tmp/day --files 50 --budget 1323000

bench/main.stet times the package against the plain version in tests/plain.stet, which is six to ten times slower. With a million tokens queued, the first one after a jump is ready in about 0.1 ms.

## What's proved
These hold whatever calls you make, in any order and with any budgets, so long as each ticket goes to its own batch. proved.stet and the claims in patter.stet state most of them.

The proofs show that a token always gets the same samples, and not that those sound right. They take the filter settings that a voice works out for each sound on trust. They're also about the source code, and not the vector instructions that it's built into.

**What you hear**
- A token sounds the same whichever tokens share its batch, and however often it's dropped and made again. You get the token that you submitted, sample for sample as it sounds alone (src/solo.stet).
- It has exactly the sample count and word boundaries of the plain version, which speaks one sample at a time (tests/plain.stet). Each word's span covers that word's own sounds, with no gap or overlap.
- Each sound lasts at least its listed minimum, at any speed. That time includes its glide, which always ends within the sound, and any closing fade. A higher speed never makes a sound longer.
- Deeper code is given a higher pitch, up to the voice's highest.

**Collecting, previewing and canceling**
- A canceled token is never delivered, and leaves nothing ringing. A lane is silent unless it's making a token that's still owed.
- Every other token is delivered when you collect it, and only once.
- A preview gives exactly what collecting would. However often you preview a token, it stays owed under the same ticket.
- After a preview the token is ready, unless it's longer than the whole budget. Previewing one that's ready or gone changes nothing in the batch.
- Equal tokens share their speech, and no others do. While that speech is made and held, collecting any of them doesn't make it again. It's let go once none of them is owed.

**The order of work**
- The nearest waiting token is started first, with ties as NOTES.md says. A token that you collect or preview may start out of turn. That it goes ahead of the others is only tested.
- No lane is left free while the nearest waiting token has room to start. There are two exceptions: for one frame after 64 tokens have been started or dropped, and while you collect or preview a token that there's no room for.
- `work` starts or drops at most 64 tokens for each frame that you give it. Given at least one frame, it makes progress unless the batch is idle.
- Working with no limit ends with the batch idle. `is_idle` is true just when the window's tokens are ready, no others are, and no other samples are held. With no budget, the window is every token.

**With a budget**
- Between calls, a batch never holds more samples than its budget. That counts all speech that's made or half made, at its full length, and shared speech once. The memory that it really takes is only tested.
- To collect or preview a token that there's no room for, the batch goes over by at most that token's length.
- Only tokens in the window are started, apart from one that you collect or preview.
- `work` and `set_budget` drop only tokens outside the window, farthest first.
- `submit`, `move_cursor`, `collect` and `cancel` leave every other ready token ready. The first two don't change how many samples are held.
- A preview drops nothing if its token fits beside what's already held, or is longer than the whole budget. Otherwise it drops the farthest tokens first.
- Previewing a token in the window leaves the window's ready tokens ready. Previewing one outside it leaves ready the nearest tokens that fit in the rest of the budget, after the previewed token's length.

**Hangs and failures**
- `collect`, `preview`, `work` and `set_budget` always come to an end.
- Those four, `submit`, `cancel` and `cancel_all` don't panic, short of 2^56 tokens in a batch or samples in a token. They can still run out of memory.
- `Voice.new` refuses a table just when a name is repeated, or a resonance is outside the limits in Writing a table. That the refusal names the right sound and limit is only tested. A table that it accepts may still crack, as Limits says.
- The filters make a frame without allocating memory. That storing the frame doesn't allocate either is only tested. Starting a token does allocate.

## What's only tested
- The values of a token's samples equal the plain version's, under generated sequences of calls. The plain version writes a few formulas differently from src/solo.stet and src/throat.stet. test/vectors.sh compares the optimized builds too, since the proofs are of the source and not of the vector instructions, and test/long_glide.sh compares a glide of 47 minutes.
- With no budget or an ample one, each token becomes ready at just the frame that NOTES.md's rules give, and `work` keeps to its limit (tests/schedule.tests).
- Lowering a budget drops no more than it has to (tests/budget.tests), and nor does a preview (tests/preview.tests and tests/window.tests).
- The memory of dropped speech is freed, and a frame stays under a millisecond while a million tokens are dropped. Previewing all of a long file stays small too (test/large_files.sh).
- A program that adds the package can be released. slow/release.sh tries that in new projects, for each call. It takes a few minutes and isn't part of `stet test`, so run it after changing any code or claim.
- `spell` finds the right rows.
- What's heard has the listed resonances and pitch, and at 100 Hz about the listed loudness. At higher pitches, voiced sounds can be several dB louder or softer than their rows, as Limits says.
- With the English table and the default pitches, no pair of sounds clips, or peaks above twice the loudest sound spoken alone, and a burst is heard after any sound. test/pairs.sh tries every pair at 575 mixes of rate, depth and speed, with rates from 16,000 to 192,000. A table of your own has no such bound, so try its pairs as tests/pairs.stet does.
- No English glide dips by over 8 dB, within the range above. test/holes.sh tries every pair at 563 mixes of rate, depth and speed, and takes `--draws`, `--deepest` and `--slowest` for more.
- Fitted to a rate of 8,000, no English pair clips at speed 100 or 300. The pause above doesn't crack beside any English sound, and falls silent (tests/table.tests).

## What's checked at run time
A number outside its type's range is the caller's mistake, and panics. Frequencies and bandwidths start at 1 Hz, sample rates go from 8,000 to 192,000, pitches up to 1,000 Hz, and a sound's usual length up to an hour, with a minimum that's no longer.
