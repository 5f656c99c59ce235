# Notes

## Rules that must always hold
README.md gives the limits of rules 4, 5, 9 to 11, 13 and 14.

For the whole recording:

1. My recording's length never changes.
2. No repair makes a sample clip, and no sample differs from the plain version's by more than one
   step.
3. Every crossfade is declared.
4. My original and my list of decisions are never overwritten. No list is dropped either, so a
   second `--decisions` is refused.
5. I never get half of an output file. Ctrl-C leaves the old output or the whole new one, and
   nothing else.

For what the program judges, which is everything outside my spans:

6. A stretch that was judged healthy comes out exactly as it went in. So does one whose diagnosis is
   uncertain, which is only reported.
7. Silence never triggers a repair.
8. Whether a side that's dead for seconds gets repaired doesn't depend on the exact frame at which
   it cuts out or comes back.
9. What I recorded on a side before it died, and after it came back, comes out exactly as it went
   in, if it was healthy. Sound that's no louder than the dead side's own noise may be replaced, at
   the edge of a dead stretch or inside one. But a side is never replaced through 2 seconds in which
   it's never 10 dB below the other.
10. A side with nothing but faint, steady hiss or hum is called dead, whether it's the left or the
    right.
11. Raising a weak side never makes a burst, even where that side is at full level for a moment.
12. Sound is only decoded as sum and difference if its sides rise and fall together.
13. The program never chooses to invert half a second whose sides are alike.
14. One brief moment, however loud, never gets the healthy sound around it changed.

For my decisions and the doubts:

15. A span that I keep comes out byte for byte. One that I repair gets just the mix that I asked
    for, apart from crossfades and turning down.
16. Outside my spans, a decision changes nothing but the crossfades and turning down beside it.
17. `--decisions` accepts the saved doubts as they stand, for the same recording, and each line that
    isn't a comment names exactly its row.
18. Asking for the doubts changes nothing in the repaired recording, and nothing in the report but
    its last line.

## Other rules
Words:
- "Reversed" means flipped polarity. Left and right that were swapped aren't looked for.
- "One step" is one unit of an integer sample. For floats, it's 2^-23 of full scale, or of the sample
  if that's larger.

Silence and pauses:
- A block is silent if both sides are under -60 dBFS, leaving out any constant offset.
- A pause of under 2 s inside a stretch belongs to it, and gets its mix. So a short pause that's all
  silent is inverted with its stretch, even if its sides are alike. A longer pause is a silent
  stretch, though the sound on both sides of it is still judged together.

Findings:
- Flipped is suspected at a correlation of -0.25, and sure at -0.5.
- Uneven is suspected at a gap of 3 dB, and sure at 5 dB with a correlation of 0.5.
- Sum and difference is sure if the left is 6 dB up and the correlation is within 0.25 of zero. With
  the sum on the right, it's only reported, as uneven.
- A sure finding needs 1 s of sound for flipped or dead, and 2 s for the others. Those others also
  need the two sides to grow loud and quiet together.
- Very wide stereo with a weak right side is repaired as sum and difference, even if it was meant.
  One off-center source in sum and difference is repaired as uneven, which centers it.
- A change that lasts under about half a second, or a second for a small one, isn't noticed. Below
  8 kHz that takes as many blocks, and so longer. It's treated like the sound around it, unless that
  would make a burst, or it's a loud moment that would decide that sound.
- A lean to one side is uncertain if similar sound leans the other way within 10 s, even if that's
  only a brief, loud moment. For a side that's dead by its steady noise, an unrelated lean of 10 dB
  is similar enough.
- If a stretch is surely flipped, but its levels are in doubt or left, only the polarity is repaired,
  and the row says `flipped polarity, uneven?`. `--leave uneven` leaves its levels, and naming
  `flipped` or `flipped-and-uneven` leaves it all.

Dead sides:
- A dead stretch has only blocks in which that side is dead throughout. The block in which it cuts
  out or comes back goes with the sound beside it, but isn't evidence about that sound.
- A side that's only dead by a passage's totals, and not block by block, is uncertain. That's so of
  one that keeps coming back for a moment, or that hovers at the limit for a dead side.
- A side that keeps cutting out for under a second is only reported, though its dead blocks may add
  up to many seconds.
- A click on a dead side lasts under 0.1 s, or two blocks, and isn't the other side's sound. Anything
  else ends the dead stretch, however brief. A side that clicks more than about once a second, or in
  over a tenth of its blocks, isn't dead.
- A long pause in a dead stretch is reported as healthy if the two sides are within 3 dB at the
  median, and otherwise as dead but uncertain.
- If both sides hiss alike in a short pause between healthy and dead sound, it goes with the sound
  before it. So a side that came back in that pause has its hiss replaced until the sound resumes.

Raises:
- A stretch has one gain. Where the gap fades or changes by steps, a new stretch begins before that
  gain would be about 4 dB off for any passage of 2 s or more, if the change is noticed.
- Sound of 2 s that looks like sum and difference only shares a neighbor's raise if it leans 5 dB, is
  within 4 dB of that raise, and wouldn't be decoded alone. So a long, noisy pause may have a row of
  its own, though the phrases around it are still judged together.
- A burst is a block that a raise would make louder than its passage's average, and 6 dB louder than
  any block within half a second. It's left as it was, polarity included, and reported as uncertain.
  So is any sound between two bursts that lasts under half a second.
- The offset that can put a raise in doubt is the mean over that one stretch, its short pauses
  included.

Short sounds:
- A moment decides if it changes the gain by 3 dB. It also does if it changes the finding, and moves
  the balance by 2 dB, the correlation by 0.25, or how the sides grow loud together by 0.1. It
  decides a dead side if the rest isn't dead, and it doubles the live side's power. Several have to
  quadruple that.
- Loud moments with no long pause between them count as one, and need to span under 4 s. A sound
  that fills a second's worth of blocks may be judged as a second.
- In a passage of under 2 s, alike blocks don't count toward the second that a sure flip needs.
- Alike sound that's cut out of a flip has its own row, and is only reported. Silence never ends
  it, and only counts toward its half second if that's alike too, as in a fading note.
- A flipped sound of 0.4 s is cut out of a healthy stretch in the same way, if every block is at a
  correlation of -0.25 or less and the whole at -0.5.

Crossfades and turning down:
- A crossfade takes one block. It lies in a neighboring silence if there is one, and otherwise inside
  the repaired stretch, never in a healthy or uncertain one. Between two repairs, each gives a block,
  but a side is only raised in the other's block as far as that one raises it.
- A dead side's crossfade stays out of a silent block in which that side is alive. That doesn't bind
  my own `copy`, whose crossfade lies in the silence unless I `keep` that.
- If a repair has just one block, and that's beside another repair, it's a declared crossfade,
  unless it has just its own mix.
- Where a repair would clip, both sides are turned down around that peak, by at most 0.5 dB more in
  each block. The report says so if it's 0.05 dB or more.

Files and options:
- A mix uses all 32 bits of a sample, even if the header says that 24 are valid.
- A file that's cut short is refused, and so are a pipe and a file with a float that isn't finite.
- If `--out` or `--doubts` is given more than once, the last one wins.
- `--doubts` and `--out` are refused as one file even if it doesn't exist yet. If it's named by a
  link to nothing, that's only found once the doubts are saved.
- The doubts stay saved if the recording then can't be, or if Ctrl-C stops its save.

Lists of decisions:
- Words are lowercase but for `dB`. A line may be indented, and so may a comment, but a comment can't
  follow a decision. The comma needs no space. A byte-order mark is skipped.
- A time's first number may have any size and leading zeros, so `75:00` is `1:15:00`. The others have
  two digits and are under 60, and a fraction has one to three digits.
- The recording's end is an edge of a block too, and a short last block counts as one block. If that
  one is so short that its start prints as the length, that time means the end.
- If several lines are at fault, the first is named.
- `even levels` raises by the exact gap, which the report rounds. With no gap at all, it shows as
  `raise left 0.0 dB`, and has the same mix as sound that's left alone.
