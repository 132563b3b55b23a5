# patter
patter is a Stet package that speaks code, for a blind programmer who listens at high speed and can't wait for each word to be made. It makes the speech ahead of time, starting with the tokens nearest the cursor, and gives deeper code a higher pitch.

You give it a table of speech sounds, and each token of code spelled in those sounds. It gives you 16-bit mono samples, and says where each word starts and ends. Playing them is up to you, since the package uses no audio device, file, clock or thread.

## Hear it
The demo reads five lines of Python into a WAV file. Run these in this folder, and then open tmp/code.wav in any audio player.

    stet build demo/main.stet -o tmp/demo
    tmp/demo tmp/code.wav --speed 300

A speed of 100 is the usual pace, so this is three times as fast. To hear your own words, change the list in demo/listing.stet.

## Use it in your program
In your project, run `stet add PATH speech/patter`, where PATH is this folder. Save this as src/main.stet, and start it with `stet run src/main.stet`. It makes a voice of two vowels, queues two tokens in a batch, and collects one of them.

```stet
import speech/patter { Batch, Length, Resonance, Sound, Token, Voice }

fn voiced(name: Str, first: Int, second: Int) -> Sound {
  Sound {
    name,
    length: Length { usual: 120ms, minimum: 25ms },
    buzz: 10,
    resonances: [
      Resonance { frequency: first, bandwidth: 80 },
      Resonance { frequency: second, bandwidth: 100 },
      Resonance { frequency: 2700, bandwidth: 140 },
      Resonance { frequency: 3500, bandwidth: 200 },
      Resonance { frequency: 4500, bandwidth: 250 },
    ],
  }
}

fn main() {
  voice = Voice.new([voiced("aa", 720, 1180), voiced("iy", 290, 2200)])
  var batch = Batch.new(voice)

  // `i_e` on line 41 and `e` on line 90, at three times the usual pace.
  near = batch.submit(Token { words: voice.spell(["aa iy", "iy"]), depth: 2, speed: 300 }, 41)
  far = batch.submit(Token { words: voice.spell(["iy"]), speed: 300 }, 90)
  batch.move_cursor(40)
  batch.work()
  batch.cancel(far)

  if batch.collect(near) is some(heard) {
    // Prints "2688 samples, with words at [0, 1792]".
    Console.print("{heard.samples.size} samples, with words at {heard.words.map(w => w.start)}")
  }
}
```

Your program's `stet release` needs nothing more. It proves the package's claims that your calls reach, which takes up to a minute the first time.

| Call | What it does |
|-|-|
| `Voice.new(sounds, sample_rate, pitch)` | Checks a table and makes a voice of it. The rate is 22,050 by default, and the pitch starts at 100 Hz and rises by 12 for each level of depth, up to 400. |
| `voice.spell(words)`, `voice.row_of(name)` | Turn the names of sounds into the table's rows, which are what a `Token` holds. |
| `submit(token, position)` | Queues a token and returns its ticket. It fails if the table lacks one of its rows. |
| `move_cursor(position)` | Says where the listener is. |
| `work(max_frames)` | Makes speech ahead of time, for at most that many frames of 32 samples, or with no argument until there's nothing left to do. |
| `collect(ticket)` | Delivers a token's speech. If it isn't ready, it goes ahead of the waiting tokens and is finished now. |
| `preview(ticket)` | Gives what `collect` would, and leaves the token to be collected later. |
| `cancel(ticket)`, `cancel_all()` | Discard tokens, whether they're waiting, half made or ready. |
| `has(ticket)`, `is_ready(ticket)`, `is_idle()` | Say whether a token is still to be delivered, whether it's made, and whether all work is done. |
| `set_budget(samples)`, `held_samples()` | Limit how many samples the batch holds, or with `none` remove the limit, and say how many it holds. |

Tokens with the same words, depth and speed are made only once, so submit a whole file and not a line at a time. To change speed, cancel the tokens and submit them again. To change voice, make a new batch.

## What's proved, and what's only tested
Stet's prover has checked these for any calls in any order, so long as each ticket goes to its own batch.

- **A token always sounds the same.** You get the token that you submitted, sample for sample as it sounds alone, whichever tokens share its batch. A preview gives the same speech.
- **Its timing is right.** It has the same sample count and word boundaries as the *plain version*, a slow synthesizer that speaks one sample at a time. No sound is shorter than its listed minimum, and a higher speed never makes one longer.
- **Deeper code is given a higher pitch,** up to the voice's highest.
- **A canceled token is never delivered,** and leaves nothing ringing. Every other token is delivered when you collect it, and only once.
- **The nearest waiting token is started first,** apart from one that you collect or preview.
- **A batch keeps to its budget between calls,** and after working with no limit, the tokens that are ready are just the nearest ones that fit. With no budget, that's all of them.
- **A table is refused just when** it repeats a name or breaks the limits below.
- **Working, collecting, previewing and setting a budget always come to an end.** They don't panic, and nor do submitting and canceling, short of 2^56 tokens in a batch or samples in a token. They can still run out of memory.

The proofs don't show that the speech sounds right. They take each sound's filter settings on trust, and they're about the source code and not the machine code that it's built into. These are only tested:

- The samples have the plain version's values, in optimized builds too.
- What's heard has the listed resonances and pitch, and at 100 Hz about the listed loudness.
- With the English table and the default pitches, no pair of sounds cracks, and a short burst is heard after any sound. Within the range under Measurements, no glide from one sound to the next leaves a hole.
- `spell` finds the right rows, and a refused table's failure names the right sound and limit.
- A token that you ask for goes ahead of the others, and with no budget, or an ample one, each is ready at just the frame that it should be.
- A budget drops no more than it has to, and the memory of dropped speech is freed.
- A program that adds the package can be released.

## Writing a table
demo/english.stet is a full table for American English. You can copy it alone into your project, and change its import to `speech/patter`. It was checked on spectrograms and not by ear, so expect to adjust it. src/sounds.stet explains each column.

Each sound needs its own name and five resonances. Every resonance, even a pause's, has to be within these limits, since beyond them a sound can crack at full scale beside another.

| | At least | At most | Otherwise `Voice.new` fails with |
|-|-|-|-|
| Frequency | 50 Hz | 45% of the sample rate | `resonance_too_low` or `resonance_too_high` |
| Bandwidth | 20 Hz | Just under half the sample rate | `resonance_too_narrow` or `resonance_too_wide` |

The failure names the sound. The English table needs a rate of 16,000. For 8,000, cap its frequencies at 3,600.

A number outside its type's range is the caller's mistake, and panics. Frequencies and bandwidths start at 1 Hz, sample rates go from 8,000 to 192,000, pitches up to 1,000 Hz, and a sound's usual length up to an hour, with a minimum that's no longer.

A pause is a row with no buzz or hiss. The sounds beside it still glide to and from its resonances, so give it a vowel's, and not placeholders. This one is safe with the English table:

```stet
pause = Sound {
  name: "_",
  length: Length { usual: 80ms, minimum: 10ms },
  resonances: [
    Resonance { frequency: 500, bandwidth: 200 },
    Resonance { frequency: 1500, bandwidth: 300 },
    Resonance { frequency: 2500, bandwidth: 300 },
    Resonance { frequency: 3300, bandwidth: 300 },
    Resonance { frequency: 3600, bandwidth: 300 },
  ],
}
```

## Hearing a line twice
Keep the line's tickets, and preview them as often as you like. You can add this, and the next sample, to the end of the example's `main`.

```stet
line = [["aa iy", "iy"], ["iy"]].map(words => {
  batch.submit(Token { words: voice.spell(words), speed: 300 }, 41)
})

for _ in 0..2 {
  for ticket in line {
    if batch.preview(ticket) is some(heard) { Console.print("play {heard.samples.size} samples") }
  }
}
```

A preview leaves the token ready, and previewing a ready token only copies its speech. Once you've collected or canceled it, its preview is `none`.

## Keeping only the nearest speech
A new batch has no budget, so it makes the whole file, and keeps each piece of speech until its last token is collected or canceled. To keep only the minute that's nearest the cursor:

```stet
batch.set_budget(60 * voice.sample_rate)
batch.move_cursor(41)
while not batch.is_idle() { batch.work(300) }  // Handle the listener's keys in between.
Console.print("{batch.held_samples()} samples are held")
```

The *window* is the longest run of the tokens still to be delivered, nearest first, whose speech fits the budget. It reaches both ways from the cursor, and stops at the first token that doesn't fit. Equal tokens count once, and half-made speech counts at its full length.

- `work` starts only the window's tokens, and drops the others, farthest first. The batch is idle once just the window is ready and nothing else is held. Submitting and moving the cursor make and drop nothing, so call `work` after them.
- A dropped token goes back to waiting, and its ticket is still good.
- You can `collect` or `cancel` any token, and that drops no other. To collect one that there's no room for, the batch goes over during that call, by no more than the token's length.
- You can `preview` any token too. If there's no room for it, the farthest speech is dropped. That reaches into the window only for a token outside it, and the next `work` puts the window back. So move the cursor to a line that you want kept.
- A token that's longer than the whole budget is never ready. Each preview makes it again, drops nothing, and goes over as `collect` does.
- You can change the budget at any time, and `cancel_all` keeps it. Lowering it drops speech at once.

## Known limits
- **A ticket is only for its own batch.** Another batch takes it for one of its own if the two were submitted at the same position and in the same turn, and then previews, collects or cancels the wrong token.
- **A token with no buzz sounds the same at every depth,** since hiss has no pitch. To mark the depth of a bracket or an operator, give it a voiced sound.
- **A sound's loudness is set once, at the voice's lowest pitch,** so it's louder when a harmonic lands on a resonance, the more so if that's narrow. With the English table, sounds are -2 to +1 dB from their rows at depth 0, -1 to +3 dB at depth 8, and -14 to +8 dB at depth 25. With a lowest pitch of 220 Hz they're -3 to +7 dB even at depth 0, and at 1,000 Hz some clip. Any table that's too loud clips.
- **Your own table may crack or leave holes,** so try its pairs as tests/pairs.stet and tests/holes.stet do. Of 37,500 pairs from random speech-like tables, none peaked above both 15,000 and twice the loudest sound alone. But with very narrow or very wide bandwidths, or resonances below the pitch, even a quiet table that's within the limits can clip.
- **A token's last frame fades to silence.** That counts toward its last sound's length, so up to 4 ms of that sound's minimum is fading.
- **A token that's asked for waits for a free lane.** A batch makes sixteen tokens at once, one in each SIMD lane. The wait is about 1.5 ms behind sixteen tokens of 25 words, and 80 ms behind sixteen of 1,000.
- **A repeat may be ready early.** It shares its twin's speech and takes no lane, so `is_ready` and `is_idle` can turn true after fewer frames than if each were made afresh.

## Measurements

### How far a glide dips
A dip is how far the quietest 20 ms of a glide is below the steady RMS level of the quieter of its two sounds, from 10 ms before their join up to the closing fade. For English sounds that each have buzz or hiss, it has to stay within 8 dB. That's for the default pitches, depths 0 to 8, speeds from 100 up and rates from 16,000 up. These are the deepest dips measured, over every such pair:

| Settings | Dip | Pair |
|-|-|-|
| **Inside that range** | | |
| The defaults, at depth 0 and speed 100 | 4.9 dB | `d w` |
| Rates of 16,000, 22,050, 44,100 and 48,000, at each depth and six speeds | 6.1 dB | `s w` |
| 36,000 random mixes of rate, depth and speed | 7.0 dB | `g zh` |
| **Beyond it,** changing one thing from those four rates' settings | | |
| Depths 9 to 25 | 8.7 dB | `aa ~y` |
| Speeds of 50 and 70 | 8.0 dB | `v s` |
| Speeds of 10 and 25 | 9.5 dB | `d v` |
| A lowest pitch of 220 Hz | 8.2 dB | `iy ao` |
| Rates of 8,000 and 11,025, with the frequencies capped at 45% | 10.3 dB | `d ~w` |

A `z` or a `zh` also wavers by up to about 7 dB on its own, as its hiss beats against its buzz. Later in a token than a pair reaches, that can now and then pass 8 dB.

### Time and memory
bench/day.stet reads 50 made-up files of 12,000 tokens as an editor would, with jumps, edits and a change of speed in each. On one core of a shared Xeon, a file takes about 100 ms with AVX-512 and 175 ms with AVX2, and memory peaks at 88 MB.

    stet build bench/day.stet -o tmp/day
    tmp/day --files 50
    tmp/day --files 50 --budget 1323000

- With that budget of a minute, it peaks at 13 MB and takes a little over twice as long, since dropped speech is made again. A budget that everything fits in adds 10 to 20%, and a budget of 0 makes it six times as long.
- Speech takes 2.6 MB for each minute. A budget covers only that, and not the queue or the word boundaries. A file of 100,000 different tokens takes 38 MB with a minute's budget, and 1.3 GB with none.
- Most frames of work take a microsecond or less. A frame also starts or drops up to 64 tokens, which for short ones takes up to about 50 microseconds with a million queued. Long tokens take longer to start, so `work(1)` took 1.6 ms with sixteen of 1,000 words queued. While a gigabyte of speech was being freed, or with four million queued, an occasional frame took 1 to 4 ms.
- Giving a budget to a batch that has none takes about 20 ms for 100,000 tokens, and lowering one takes up to a microsecond for each token that it drops. Both are quickest before you submit. A preview that has to drop a million repeats takes about 0.4 s.
- bench/main.stet finds the plain version six to ten times slower. With a million tokens queued, the first one after a jump is ready in about 0.1 ms.

## Changing the package
patter.stet has the public calls, and their claims say exactly what's proved. proved.stet has the claims that span several calls, and NOTES.md has the finer rules. The top of patter.tests says where each kind of test goes, and the plain version is tests/plain.stet.

The claims also cover a few things that aren't listed above:
- Equal tokens share their speech, and no others do. It's let go once none of them is still to be delivered.
- The rules for the window hold as they're given above.
- No lane is left free while the nearest waiting token has room to start. The exceptions are for one frame after 64 tokens have been started or dropped, and while you collect or preview a token that there's no room for.
- `work` starts or drops at most 64 tokens for each frame that you give it, and always makes progress unless the batch is idle. That it stops after that many frames is only tested.
- A glide always ends within its sound.
- The filters make a frame without allocating memory. That storing the frame doesn't allocate either is only tested.

After a change, run all three of these. The last takes several minutes, and releases new programs that import the package, which can fail when the others pass.

    stet prove --thorough
    stet test --thorough --scripts
    sh slow/release.sh
