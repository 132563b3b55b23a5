# Notes

## Open questions
1. May a repeated token be ready early? It shares the speech of its twin and takes no lane, so `is_ready` and `is_idle` can turn true after fewer frames of `work` than if each were made afresh. For now it may.
2. May the package use threads? Most of the time is arithmetic that other cores could share. For now it uses none, as the README promises.
3. Should a voiced sound keep its listed loudness at every pitch? For now it has one gain, which is set for a smooth spectrum, so it's louder when a harmonic lands on a resonance. With the English table, sounds are -2 to +1 dB from their rows at depth 0, -1 to +3 dB at depth 8, and -14 to +8 dB at depth 25. With a lowest pitch of 220 Hz they're -3 to +7 dB even at depth 0, and at 1,000 Hz some clip. A gain for each pitch would even that out, but would change every voiced sample, and could make glides swell.
4. Should a batch refuse another batch's ticket? For now it can't tell, and takes it for its own if the two were submitted at the same position and in the same turn. So after a change of voice, an old ticket can collect or cancel a new token. Telling them apart needs a name for each batch from the caller, or a grant of random numbers.
5. Should rule 8, against cracks, cover a caller's own table? For now it doesn't. In random speech-like tables, 4 of 37,500 pairs peaked above both 15,000 and twice the loudest sound alone, and none clipped. With bandwidths of a few hertz, or resonances below the pitch, even a quiet table can clip. The alternatives are a limiter on the output, or refusing such tables.
6. Should a token that's asked for take a busy lane? For now it waits for a free one. That's about 1.5 ms behind sixteen tokens of 25 words, and 80 ms behind sixteen of 1,000. Taking a lane would throw away what it had made.
7. Should a token's fade be added after its last sound's minimum? For now it's inside it, so up to 4 ms of that sound is fading. Adding it would change the sample counts.

## Rules that must always hold
1. A token sounds the same whichever tokens share its batch.
2. A token has exactly as many samples as the plain version gives it, and its word boundaries fall where its words do.
3. Speeding up never shortens a sound below its listed minimum.
4. A token that I canceled is never delivered, and leaves nothing ringing in its lane.
5. Every other token is delivered when I ask for it, and only once.
6. The tokens nearest to my cursor, in either direction, are started first.
7. Deeper code has a higher pitch, up to the voice's highest, which all deeper code shares.
8. Going from one English sound to another never cracks in my ear. With the default pitches, at any rate from 16,000 up and any speed and depth, no pair clips, or peaks above twice the table's loudest sound spoken alone at those settings.
9. A short burst is still heard, whichever English sound comes before it.

## Other rules
- A sound's length is rounded up to whole frames of 32 samples, so none is ever left out.
- A token's last frame fades to silence. That frame counts toward its last sound's length.
- No silence is added between words or tokens. A pause is a row with no buzz or hiss.
- A word with no sounds has an empty span, and a token with none is delivered with no samples.
- A repeat of another token waits for its turn like any other. It's then ready as soon as its twin is, or at once if that's already made. Collecting it doesn't wait for a free lane if its twin is made or has one. If one of them is canceled, the lane carries on only for a twin whose turn has come.
- At most 64 tokens are started for each frame of work, so a long run of repeats doesn't hold up the caller.
- A token that has a lane keeps it when the cursor moves, and a short token can finish before a nearer, longer one.
- Of two positions that are equally near, the later goes first. Tokens at one position go in the order that they were submitted.
- A sound may list its resonances in any order. Its lowest glides to the next sound's lowest, and so on up.
- Loudness is set once for each row, at the voice's lowest pitch. It's within about 2 dB for the English table at 100 Hz, and further off at higher pitches or with narrower resonances (question 3). It can dip by about 3 dB during a glide. A table that's too loud clips.
- `spell` splits a word at its spaces, so a sound whose name is empty or has a space can only be found by `row_of`.
