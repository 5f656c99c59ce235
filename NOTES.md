# Notes

## Open questions
- **Which files?** The spec only says "a two-channel file". This reads WAV, and writes the format
  that it read.
- **What is "reversed"?** It's taken to mean flipped polarity. Nothing in the sound shows that left
  and right were swapped, so that isn't looked for.
- **What is "one step"?** One unit of an integer sample. For floats, it's 2^-23 of full scale, or of
  the sample if that's larger. The "plain version" is a scalar loop that's kept in the tests.

## Rules that must always hold
1. A stretch that was judged healthy comes out exactly as it went in, and every crossfade is declared.
2. My recording's length never changes.
3. Silence never triggers a repair.
4. An uncertain diagnosis is only reported, and that stretch is left as it was.
5. No repair makes a sample clip.
6. No sample differs from the plain version's by more than one step.
7. My original is never overwritten, and I never get half of an output file.
