# Notes

## Open questions
- **May a brief, loud lean the other way put a take in doubt?** A moment mustn't decide the finding
  around it, but what was uncertain is to stay so. It stays uncertain, which changes no sound.
- **Does half a second of silence count as alike?** Rule 21 says "sides are alike", but a short pause
  is to get no new hole. A pause that's all under -60 dBFS is still inverted with its stretch. Silent
  blocks only count beside alike sound, as in a fading note.

## Rules that must always hold
In a span that I decide, my decision replaces the program's judgment. So rules 1, 3, 4, 8 to 11, 13,
14, 21 and 22 are about the rest of the recording, apart from declaring crossfades. The others hold
in both. README.md gives the limits of rules 7, 9 to 11 and 20 to 22.

1. A stretch that was judged healthy comes out exactly as it went in, and every crossfade is declared.
2. My recording's length never changes.
3. Silence never triggers a repair.
4. An uncertain diagnosis is only reported, and that stretch is left as it was.
5. No repair makes a sample clip.
6. No sample differs from the plain version's by more than one step.
7. My original and my list of decisions are never overwritten, and I never get half of an output
   file.
8. Whether a side that's dead for seconds gets repaired doesn't depend on the exact frame at which
   it cuts out or comes back.
9. What I recorded on a side before it died, and after it came back, comes out exactly as it went
   in, if it was healthy. That doesn't cover sound that's no louder than the dead side's own noise,
   which may be replaced at the edge of a dead stretch or inside one, as far as rule 13 allows.
10. A side with nothing but faint, steady hiss or hum is called dead, whether it's the left or the
    right.
11. Raising a weak side never makes a burst, even where that side is at full level for a moment.
12. Ctrl-C leaves the old output or the whole new one, and nothing else.
13. A side is never replaced through 2 seconds in which it's never 10 dB below the other.
14. Sound is only decoded as sum and difference if its sides rise and fall together.
15. A span that I keep comes out byte for byte.
16. A span that I repair gets just the mix that I asked for, apart from crossfades and turning down,
    and never clips.
17. Outside my spans, a decision changes nothing but the crossfades and turning down beside it.
18. `--decisions` accepts the saved doubts as they stand, for the same recording, and each line that
    isn't a comment names exactly its row.
19. Asking for the doubts changes nothing in the repaired recording, and nothing in the report but
    its last line.
20. No list that I give to `--decisions` is dropped, so a second one is refused.
21. The program never chooses to invert half a second whose sides are alike.
22. One brief moment, however loud, never gets the healthy sound around it changed.

## Other rules
- "Reversed" means flipped polarity. Left and right that were swapped aren't looked for.
- "One step" is one unit of an integer sample. For floats, it's 2^-23 of full scale, or of the sample
  if that's larger.
- A fault that was meant is repaired like any other, and `--leave` or `keep` is the way out. A long
  off-center solo is repaired as uneven or dead, very wide stereo with a weak right side as sum and
  difference, and one off-center source in sum and difference as uneven, which centers it.
- Sound is judged in blocks of 20 ms, or 160 frames below 8 kHz, and stretches end between blocks.
- A block is silent if both sides are under -60 dBFS, leaving out any constant offset.
- A pause of under 2 s inside a stretch belongs to it, and gets its mix. A longer one is a silent
  stretch, though the sound on both sides of it is still judged together. But there, under 2 s
  of sound that's healthy by itself is healthy.
- In a dead stretch, a pause is any time in which the dead side is never 10 dB below the live one,
  whatever that one has. A long one is left as it was, with any hum still in one ear. It's reported
  as healthy if the two sides are within 3 dB at the median, and otherwise as dead but uncertain.
- If both sides hiss alike in a short pause between healthy and dead sound, it goes with the sound
  before it. So a side that came back in that pause has its hiss replaced until the sound resumes.
- A change that lasts under about half a second, or a second for a small one, isn't noticed. Below
  8 kHz that takes as many blocks, and so longer. It's treated like the sound around it, unless that
  would make a burst, or it's a loud moment that would decide that sound.
- A moment decides if it changes the gain by 3 dB. It also does if it changes the finding, and moves
  the balance by 2 dB, the correlation by 0.25, or how the sides grow loud together by 0.1. It
  decides a dead side if the rest isn't dead, and it doubles the live side's power. Several have to
  quadruple that.
- Loud moments with no long pause between them count as one, and need to span under 4 s. A moment
  that's set apart is only reported. A sound that fills a second's worth of blocks may be judged as
  a second.
- In a passage of under 2 s, alike blocks don't count toward the second that a sure flip needs.
- Sides are alike at a correlation of 0.5 or more in every block, apart from silence. About half a
  second of that is cut out of a flip. A flipped sound of 0.4 s is cut out of a healthy stretch, if
  every block is at -0.25 or less and the whole at -0.5. Either has its own row, and is only reported.
- A burst is a block that a raise would make louder than its passage's average, and 6 dB louder than
  any block within half a second. It's left as it was, polarity included, and reported as uncertain.
  So is any sound between two bursts that lasts under half a second.
- Flipped is suspected at a correlation of -0.25, and sure at -0.5.
- A side is dead if it's 40 dB down, or 20 dB down and silent. README.md has the rule for noise.
- A dead stretch has only blocks in which that side is dead throughout. The block in which it cuts
  out or comes back goes with the sound beside it, but isn't evidence about that sound.
- A side that's only dead by a passage's totals, and not block by block, is uncertain. That's so of
  one that keeps coming back for a moment, or that hovers at the limit for a dead side.
- A side that keeps cutting out for under a second is only reported, though its dead blocks may add
  up to many seconds.
- A click on a dead side is replaced with the rest. It's a click if it lasts under 0.1 s, or two
  blocks, and isn't the other side's sound. Anything else ends the dead stretch, however brief. A
  side that clicks more than about once a second, or in over a tenth of its blocks, isn't dead.
- Uneven is suspected at a gap of 3 dB, and sure at 5 dB with a correlation of 0.5.
- A stretch has one gain. Where the gap fades or changes by steps, a new stretch begins before that
  gain would be about 4 dB off for any passage of 2 s or more, if the change is noticed. Between
  gaps of over 20 dB, one of up to about 9 dB may not be.
- Sound of 2 s that looks like sum and difference only shares a neighbor's raise if it leans 5 dB, is
  within 4 dB of that raise, and wouldn't be decoded alone. So a long, noisy pause may have a row of
  its own, though the phrases around it are still judged together.
- The levels are uncertain if a raise would make the side's offset larger by over 5% of full scale.
  The offset is the mean over that one stretch, its short pauses included. A smaller one is raised.
- Sum and difference is sure if the left is 6 dB up and the correlation is within 0.25 of zero. With
  the sum on the right, it's only reported, as uneven. README.md has the rule for rising and falling.
- A sure finding needs 1 s of sound for flipped or dead, and 2 s for the others. Those others also
  need the two sides to grow loud and quiet together.
- A lean to one side is uncertain if similar sound leans the other way within 10 s. For a side
  that's dead by its steady noise, an unrelated lean of 10 dB is similar enough. So are any two leans
  of 10 dB that are dead or uneven, and have a second of sound each. If one of those is flipped too,
  its polarity is still repaired.
- If a stretch is surely flipped, but its levels are in doubt or left, only the polarity is repaired,
  and the row says `flipped polarity, uneven?`. `--leave uneven` leaves its levels, and naming
  `flipped` or `flipped-and-uneven` leaves it all.
- A crossfade takes one block. It lies in a neighboring silence if there is one, and otherwise inside
  the repaired stretch, never in a healthy or uncertain one. Between two repairs, each gives a block,
  but a side is only raised in the other's block as far as that one raises it.
  A dead side's crossfade stays out of a silent block in which that side is alive. That doesn't bind
  my own `copy`, whose crossfade lies in the silence unless I `keep` that.
- Where a repair would clip, both sides are turned down around that peak, by at most 0.5 dB more in
  each block. The report says so if it's 0.05 dB or more.
- A block of floats that's already over full scale may keep its peak, but never gets a higher one.
- A mix uses all 32 bits of a sample, even if the header says that 24 are valid. The header is kept.
- A file that's cut short is refused, and so is a pipe. So is a file with a float that isn't finite,
  or whose magnitude is over 32768.
- A header that gives the sound a size of 0 is refused if any bytes follow, even tags. Any other size
  is believed.
- In a list of decisions, words are lowercase but for `dB`. A line may be indented, and so may a
  comment, but a comment can't follow a decision. The comma needs no space. A byte-order mark is
  skipped.
- A time's first number may have any size and leading zeros, so `75:00` is `1:15:00`. The others have
  two digits and are under 60, and a fraction has one to three digits.
- The recording's end is an edge of a block too, and a short last block counts as one block. If that
  one is so short that its start prints as the length, that time means the end.
- If several lines are at fault, the first is named. A line that overlaps any above it is at fault.
- `even levels` raises by the exact gap, which the report rounds. With no gap at all, it shows as
  `raise left 0.0 dB`, and has the same mix as sound that's left alone.
- If my spans leave one block of a repair between two that are left alone, it has no room for a
  crossfade. It comes out as it went in, though its row still names the repair. Beside another
  repair, such a block is a declared crossfade, unless it has just its own mix.
- `--doubts` and `--out` can't be one file, since the recording would replace the doubts. That's
  refused with 2, even if the file doesn't exist yet. If it's named by a link to nothing, that's
  only found once the doubts are saved.
- `--doubts` can't be the `--decisions` list either, and that's refused with 2.
- The doubts stay saved if the recording then can't be, or if Ctrl-C stops its save.
