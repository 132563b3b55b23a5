# Notes

## Rules that must always hold
1. A token always has the same samples and word boundaries. It doesn't matter which tokens share its batch, whether I preview it or collect it, or how often a budget has dropped it.
2. A token has exactly as many samples as the plain version gives it, and its word boundaries fall where its words do.
3. Speeding up never shortens a sound below its listed minimum.
4. A token that I canceled is never delivered, and leaves nothing ringing in its lane.
5. Every other token is delivered when I collect it, and only once, however often it was previewed or dropped.
6. The tokens nearest to my cursor, in either direction, are started first.
7. Deeper code has a higher pitch, up to the voice's highest, which all deeper code shares.
8. Between my calls, a batch never holds more samples than its budget.
9. Working with no limit always ends, with just the window ready, however large the file is and wherever the cursor has been.
10. Going from one English sound to another never cracks in my ear, and a short burst is still heard after any of them. With the default pitches, at any rate from 16,000 up and any speed and depth, no pair clips, or peaks above twice the table's loudest sound spoken alone at those settings.
11. Gliding from one English sound to another never leaves a hole. If each has buzz or hiss, no 20 ms from 10 ms before their join up to the closing fade is more than 8 dB below the quieter one's steady level. That's for the default pitches, depths 0 to 8, speeds from 100 up and rates from 16,000 up.
12. A table is refused just when it repeats a name or has a resonance outside the limits. Even in a pause, a frequency goes from 50 Hz to 45% of the sample rate, and a bandwidth from 20 Hz to below half the rate.
13. A program that imports the package can be released, whichever calls it uses.

## Other rules

### Tables and sounds
- A table with several faults is refused for the first: by row, then the name, and then each resonance as it's listed, frequency first.
- A sound may list its resonances in any order. Its lowest glides to the next sound's lowest, and so on up.
- In a glide, the power of the buzz and of the hiss change evenly, so a sound stays loud for most of its fade into a pause.
- A sound's length is rounded up to whole frames, so none is ever left out. No silence is added between words or tokens.
- A word with no sounds has an empty span, and a token with none is delivered with no samples.
- `spell` splits a word at its spaces, so a sound whose name is empty or has a space can only be found by `row_of`.

### The order of work
- Of two positions that are equally near, the later goes first. Tokens at one position go in the order that they were submitted, even after they've been dropped.
- A token that has a lane keeps it when the cursor moves, until a budget drops it. A short token can finish before a nearer, longer one.
- A repeat of another token waits for its turn like any other. It's then ready as soon as its twin is, or at once if that's already made. Collecting or previewing it doesn't wait for a free lane if its twin is made or has one. If one of them is canceled, the lane carries on only for a twin whose turn has come.

### With a budget
- The window leaves out every token after the first that doesn't fit, even one with no sounds, or a repeat of one in the window.
- Work drops nothing until the nearest waiting token doesn't fit. Until then, a token that's outside the window keeps its lane and may become ready.
- A dropped token's speech is freed with the last started token that shares it.
- Speech that only waiting tokens share is kept until room is needed or the window is full. It then goes before any token does, in no set order, and counts as one of a frame's 64 drops.
- Raising the budget makes and drops nothing. Lowering it and previewing both drop speech in work's order, and stop as soon as the rest fits.
- While a token is collected or previewed, the nearest others are started only if they fit beside all that's held. If it doesn't fit there itself, no other is started, and its speech isn't kept for its twins.
