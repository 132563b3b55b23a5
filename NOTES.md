# Notes

## Open questions
- **Nearest to what?** Each token is submitted with a position, such as its line, and nearest means nearest to a cursor that the caller moves, in either direction.
- **Does "made first" mean started or finished?** Started. A short token can finish before a nearer, longer one in the next lane, and a token that has a lane keeps it when the cursor moves.
- **How deep can pitch go?** Depth has no limit and pitch does, so every depth past the voice's highest pitch is spoken at that pitch. Refusing to read deep code seemed worse.

## Rules that must always hold
1. A token sounds the same whichever tokens share its batch.
2. A token has exactly as many samples as the plain version gives it, and its word boundaries fall where its words do.
3. Speeding up never shortens a sound below its listed minimum.
4. A token that I canceled is never delivered, and leaves nothing ringing in its lane.
5. Every other token is delivered when I ask for it, and only once.
6. The tokens nearest to where I'm reading are made first.
7. Deeper code has a higher pitch, up to the voice's highest.

## Other rules
- A sound's length is rounded up to whole frames of 32 samples, so none is ever left out.
- A token's last frame fades to silence. That frame counts toward its last sound's length.
- No silence is added between words or tokens. A pause is a row with no buzz or hiss.
- A word with no sounds has an empty span, and a token with none is delivered with no samples.
- Of two positions that are equally near, the later goes first. Tokens at one position go in the order that they were submitted.
- A sound may list its resonances in any order. Its lowest glides to the next sound's lowest, and so on up.
- Loudness is set for the voice's lowest pitch, and varies somewhat at higher ones. A table that's too loud clips.
