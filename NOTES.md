# Notes

## Open questions
None.

## Rules that must always hold
1. A token sounds the same whichever tokens share its batch.
2. A token has exactly as many samples as the plain version gives it, and its word boundaries fall where its words do.
3. Speeding up never shortens a sound below its listed minimum.
4. A token that I canceled is never delivered, and leaves nothing ringing in its lane.
5. Every other token is delivered when I ask for it, and only once.
6. The tokens nearest to my cursor, in either direction, are started first.
7. Deeper code has a higher pitch, up to the voice's highest, which all deeper code shares.
8. Going from one English sound to another never cracks in my ear. With the default pitches, at any rate from 16,000 up and any speed and depth, no pair clips, or peaks above twice the table's loudest sound spoken alone at those settings.
9. A short burst is still heard, whichever English sound comes before it.
10. Between my calls, a batch never holds more samples than its budget.
11. A budget never changes what I hear. Every token that I haven't canceled is delivered once when I ask, with the same samples and word boundaries, however often it was dropped.
12. Working with no limit always ends, with just the window ready, however large the file is and wherever the cursor has been.
13. A preview gives exactly the samples and word boundaries that collecting the token would.
14. However often I preview a token, it's still delivered once when I collect it, unless I've canceled it.
15. A program that imports the package can be released, whichever calls it uses.
16. A table is refused just when it repeats a name or has a resonance outside the limits. Even in a pause, a frequency goes from 50 Hz to 45% of the sample rate, and a bandwidth from 20 Hz to below half the rate.
17. Gliding from one English sound to another never leaves a hole. If each has buzz or hiss, no 20 ms from 10 ms before their join up to the closing fade is more than 8 dB below the quieter one's steady level. That's for the default pitches, depths 0 to 8, speeds from 100 up and rates from 16,000 up.

## Other rules
- A sound's length is rounded up to whole frames of 32 samples, so none is ever left out.
- A token's last frame fades to silence. That frame counts toward its last sound's length.
- No silence is added between words or tokens. A pause is a row with no buzz or hiss.
- A word with no sounds has an empty span, and a token with none is delivered with no samples.
- A repeat of another token waits for its turn like any other. It's then ready as soon as its twin is, or at once if that's already made. Collecting or previewing it doesn't wait for a free lane if its twin is made or has one. If one of them is canceled, the lane carries on only for a twin whose turn has come.
- At most 64 tokens are started or dropped for each frame of work, so a long run of repeats doesn't hold up the caller. Dropping speech that only waiting tokens share counts as one of those.
- A token that has a lane keeps it when the cursor moves, until a budget drops it. A short token can finish before a nearer, longer one.
- Of two positions that are equally near, the later goes first. Tokens at one position go in the order that they were submitted.
- A table with several faults is refused for the first: by row, then the name, and then each resonance as it's listed, frequency first.
- A sound may list its resonances in any order. Its lowest glides to the next sound's lowest, and so on up.
- Loudness is set once for each row, at the voice's lowest pitch. It's within about 2 dB for the English table at 100 Hz, and further off at higher pitches or with narrower resonances. A table that's too loud clips.
- In a glide, the power of the buzz and of the hiss change evenly, so a sound stays loud for most of its fade into a pause.
- `spell` splits a word at its spaces, so a sound whose name is empty or has a space can only be found by `row_of`.

## Other rules, with a budget
- The window, which README.md defines, leaves out every token after the first that doesn't fit. That includes a token with no sounds, and a repeat of one in the window.
- Work starts only tokens in the window. It drops the others, farthest first, once the nearest waiting token doesn't fit. Until then, one that's outside the window keeps its lane and may become ready.
- Speech that only waiting tokens share is kept until room is needed or the window is full. It then goes before any token does, in no set order.
- A dropped token goes back to waiting, and keeps its ticket and its place in ties. Its speech is freed with the last started token that shares it.
- Submitting, moving the cursor and raising the budget make and drop nothing. Lowering it drops speech at once, in work's order, until the rest fits.
- Collecting a token drops no other. Along the way it starts the nearest tokens only while they fit beside all that's held.
- If the token that's collected doesn't fit beside all that's held, the batch goes over by at most its length, for that call. No other token is started, and its speech isn't kept for its twins.
- A preview first makes room for its token, by dropping speech in work's order until it fits. It then goes on as collecting does. It drops tokens in the window only if its own is outside the window.
- A previewed token has no lasting hold on its room. If it's outside the window, work or another preview drops it like any other.
- A preview of a token that's longer than the whole budget drops nothing, and leaves the token waiting. The batch goes over for that call, as it does to collect it.
