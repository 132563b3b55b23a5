# Reviews

## 2027-01-08, at 88f6ad9
**No bug was found.**

### What was tried
All of it ran in optimized builds, through callers that aren't committed.
- README.md's three examples, in another project after `stet add`, and the demo at speeds from 1 to the largest Int.
- 600,000 random calls over 1,500 random voices, with and without AVX-512. The voices reached the ends of the ranges for rate, pitch, resonance and loudness, and the calls mixed previews, budgets, repeats, ties, old tickets and positions up to 2^56. All speech equaled the plain version's, the budget was kept, and unlimited work left just the window ready.
- Every run of three English sounds, at 234 mixes of rate, depth and speed. None clipped, the worst peak was 1.25 times the loudest sound alone, and no burst fell below half its level. tests/pairs.stet also passed at 6,000 new settings.
- A million tokens at one position, and in rising, falling and random order, then previewed, collected and canceled at random. No run took over 1.5 s, with or without a budget.
- Hearing each line of a 6,000-line file three times, forward and backward, at four budgets. Also three million submits and cancels, an empty table, empty words and rows that the table lacks.

### For the owner to decide
README.md or NOTES.md names each of these gaps, so none counts as a bug. Each was seen, and could hurt a listener. The worst is first.

1. **A resonance just under half the sample rate makes a full-scale crack.** `Voice.new` accepts the English table from a rate of 14,401, though its comment asks for 16,000. At 14,401, "is" (`ih z`) at speed 300 peaks at 32,767, and 221 pairs clip. One still clips at 14,500, and none at 14,600. Fitting the table to 8,000 by capping its frequencies at 3,999 makes 571 pairs clip, and capping them at 3,950 makes 5. No sound alone passes 10,400 in any of these. You settled that your own tables may crack, but Limits doesn't name this cause. Should such a table be refused, or the cause be named?
2. **A pause can crack.** A pause needs five resonances, though it has no sound of its own. Add one of 80 ms to the English table, with 1 Hz as the placeholder for each frequency and bandwidth. At the default rate, speed and depth, `uw` and then the pause peaks at 32,767, where `uw` alone peaks at 6,688. Eight placeholders with frequencies from 100 Hz up were all fine. Should README.md show a safe pause?
3. **Another batch's ticket can speak or cancel the wrong token.** Submit `aa` to one new batch and `iy` to another, both at position 0. With the first's ticket, the second previews `iy` and then cancels it, with no warning. You settled this, but previews now invite keeping tickets for longer, and across several open files.
4. **Previewing a line outside the window doesn't keep the line** (NOTES.md, question 2). With the two-vowel voice and a budget of 1,920, make three `aa` tokens at positions 0 to 2, and preview two more at position 50, all at different depths and speed 300. The first preview drops the token at 2, and the second drops the first one previewed. With a minute's budget and the cursor left at 0, 59% of a file's tokens were made again for their line's second hearing. With the cursor moved to each line, none were.
5. **A token longer than the budget is never ready** (NOTES.md, question 1). With a budget of 639, a token of 640 samples is made afresh for each preview. Such a token also ends the window, as you specified. With one at the cursor and a minute's budget, none of the 100,000 short tokens after it was made, and the batch was idle.
6. **Very long tokens hold up the caller.** With sixteen tokens of 1,000 words queued, `work(1)` took 1.6 ms, where README.md gives about 50 microseconds for a frame that starts tokens. A preview of a short token then waited 76 ms for a lane, which you've settled.

## 2027-01-08, at 5cdb1c7
**Two bugs were found.** This review looked where the one above didn't.

### Bugs, worst first
1. **A program that imports the package can't be released.**
   - *Input:* Run `stet new DIR tool`, and delete the starter's sources and test. In DIR, run `stet add PATH speech/patter` with a clean checkout, save README.md's first example as src/main.stet, and run `stet release`.
   - *Right answer:* A released program that prints "2688 samples, with words at [0, 1792]". SPEC.md asks for a package that other programs import, these are README.md's own steps, and a release is how a Stet program ships.
   - *What it did:* After about a minute it printed "release: FAILED: 4 claims aren't proved", and built nothing. All four are the package's: patter.stet:98, src/lanes.stet:247, and src/recordings.stet:29 and 154. It failed alike in two new projects, with `--thorough --fresh`, and with `trusted` added to the package's entry.
   - *For comparison:* `stet build` of that project works. Inside this repository, `stet release` passes for both the package and the same example, so the gate doesn't see this. A project made the same way around `stet new`'s sample package releases.
2. **A glide can dip by 20 dB, where NOTES.md says about 3.**
   - *Input:* With the English table and the default rate, pitch, depth and speed, say "sort" (`s ao r -t t`). Measure its RMS level, as a percentage of full scale.
   - *Right answer:* `s` is at 3.9% (samples 1,000 to 2,208) and `ao` at 8.0% (3,500 to 5,000). NOTES.md says that loudness "can dip by about 3 dB during a glide", so it should stay above about 2.7% between them.
   - *What it did:* Samples 2,450 to 2,890 are at 0.78%. That's a hole of 20 ms at the start of the vowel, 14 dB below the quieter sound. At speed 300, its quietest 10 ms is 13 dB below the `s`.
   - *How common:* At the defaults, 187 of the 1,216 pairs that glide between two audible sounds fall over 6 dB below the quieter one for 10 ms, and 110 fall over 10 dB. "Switch" (`s w`) dips by 18 dB, and by 20 at a rate of 16,000. "True" (`t r`) dips by 17, and "class" (`ae s`) by 12. This was measured, and not judged by ear.

### What else was tried
Nothing else was wrong. The callers aren't committed.
- Two files of bench/day.stet in a development build, in JavaScript and in Wasm. Each gave the optimized build's checksum, and Wasm also matched the plain version.
- The pitch of a vowel at every value from 40 to 1,000 Hz, at three rates. It was within 0.01 Hz. Each English sound's loudness at every depth agrees with Limits.
- Every English pair at speeds of 1, 7 and 20, which tests/pairs.stet doesn't reach, and at every depth of fifteen other pitch scales, from 40 to 800 Hz. None clipped.
- Each burst after each other kind of sound, with the leftover ringing subtracted. Its own level was always above 2%, against a listed 4%.
- 400,000 tokens that differ only in their middles or in the high bits of their depth or speed, and lowering a budget over 400,000 pieces of speech that only waiting tokens share. Each took under half a second. Also a table of 1,000 rows with accented names, and the time of a frame for each row, including silent ones.
- The demo's WAV file in another reader, and saving it through a link, to a folder, to a missing folder and to a pipe.

### For the owner to decide
- **A token with no voiced sound doesn't mark depth.** `sh` has the same samples at depths 0 and 9, since hiss has no pitch. That matters if you give brackets or operators a hiss or a click of their own. Should Limits say so?
