# Notes

## Open questions
1. May a repeated token be ready early? It shares the speech of its twin and takes no lane, so `is_ready` and `is_idle` can turn true after fewer frames of `work` than if each were made afresh. For now it may.
2. May the package use threads? Most of the time is arithmetic that other cores could share. For now it uses none, as the README promises.

## Rules that must always hold
1. A token sounds the same whichever tokens share its batch.
2. A token has exactly as many samples as the plain version gives it, and its word boundaries fall where its words do.
3. Speeding up never shortens a sound below its listed minimum.
4. A token that I canceled is never delivered, and leaves nothing ringing in its lane.
5. Every other token is delivered when I ask for it, and only once.
6. The tokens nearest to my cursor, in either direction, are started first.
7. Deeper code has a higher pitch, up to the voice's highest, which all deeper code shares.
8. Going from one English sound to another never cracks in my ear. With the default pitches, at any rate from 16,000 up and any speed and depth, no pair clips, or peaks above twice the table's loudest sound spoken alone at those settings.
9. A short burst is still heard, whichever English sound comes before it.

## Other rules
- A sound's length is rounded up to whole frames of 32 samples, so none is ever left out.
- A token's last frame fades to silence. That frame counts toward its last sound's length.
- No silence is added between words or tokens. A pause is a row with no buzz or hiss.
- A word with no sounds has an empty span, and a token with none is delivered with no samples.
- A repeat of another token waits for its turn like any other. It's then ready as soon as its twin is, or at once if that's already made. Collecting it doesn't wait for a free lane if its twin is made or has one. If one of them is canceled, the lane carries on only for a twin whose turn has come.
- At most 64 tokens are started for each frame of work, so a long run of repeats doesn't hold up the caller.
- A token that has a lane keeps it when the cursor moves, and a short token can finish before a nearer, longer one.
- Of two positions that are equally near, the later goes first. Tokens at one position go in the order that they were submitted.
- A sound may list its resonances in any order. Its lowest glides to the next sound's lowest, and so on up.
- Loudness is set for the voice's lowest pitch, where a vowel can be about 2 dB short of its row, and varies somewhat at higher ones. It can dip during a glide. A table that's too loud clips.
