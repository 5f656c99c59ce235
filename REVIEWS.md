# Reviews

Each review describes the program as it was then. Bugs 1 to 4 and items 1, 4 and 10 have since been
fixed, apart from the decoding in bug 3. The owner accepted the rest, and README.md lists the limits.

## 2027-01-09, of 24acb49

Two bugs, both in the diagnosis. Each turns healthy sound into sound that vanishes in mono, as a sure
repair. All sound was synthesized.

The inputs below are 16-bit at 48 kHz, run as `untangle in.wav -o out.wav`. A part's left side is a
sine that starts at phase 0, with its peak given as a share of full scale. Its right side is the same
if it's "healthy", and negated if it's "flipped". Both bugs also show with speech-like sound.

### Bug 1: one loud moment decides the repair of all the quieter sound around it

- **Input:** 15 s healthy (200 Hz, 0.02), a flipped thump of 0.2 s (100 Hz, 0.6), and the same 15 s
  again. That's a quiet take with one knock on the microphone stand.
- **Right answer:** the 30 s of healthy sound come out exactly as they went in, as they do without the
  thump. NOTES.md says that a change of under half a second is "treated like the sound around it".
- **What it did:** it inverted the right side of the whole file. The healthy sound was at -37 dBFS in
  mono, and is now digital silence there. It exits with 0, `--doubts` saves nothing, and the report
  says that all 30.2 s now survive in mono:

      0:00.000  0:30.200     8.5 dB  0.7 dB  flipped polarity  invert right

It was also seen with:
- A step of only 20 dB: 5 s healthy (200 Hz, 0.05) on each side of 0.35 s flipped (100 Hz, 0.5).
- An off-center bang: the first input, but the thump lasts 0.3 s and its right is 0.3 times its left.
  All 30.3 s get `raise right 7.4 dB`, so centered sound comes out lopsided. With speech, that raise
  went on and off about 25 times in 30 s, around rows that "would come out far too loud".
- A missed fault: 15 s flipped (200 Hz, 0.02) on each side of a healthy beep of 0.2 s (1 kHz, 0.5).
  The report has one row, `healthy`, with a loss of 0.9 dB, and says that it all survives. In mono,
  only the beep is left.

### Bug 2: healthy sounds of under a second are inverted along with flipped ones

- **Input:** 0.9 s flipped (200 Hz, 0.25), 3 s of silence, 0.9 s healthy (200 Hz, 0.1) and 3 s of
  silence, all twice. That's like a reel of short effects from two sources.
- **Right answer:** the healthy sounds come out as they went in, and the flipped ones are repaired or
  reported. NOTES.md only lets a change go unnoticed "under about half a second, or a second for a
  small one", and a full flip isn't small. With sounds of 1.0 s, every row is right.
- **What it did:** it inverted all four. The report's own row shows the harm, and has no `?`:

      0:03.900  0:04.800     0.0 dB     all  flipped polarity  invert right

It was also seen with:
- No silences, and ten such pairs. The report is then one row of 18 s that goes from 8.6 dB to 0.6 dB,
  and all of it is said to survive, though half of it now cancels completely.
- Both sounds at 0.25. Nothing is repaired or doubted, and the flipped rows say `all  all  healthy`.

### For the owner to decide

Each was tried, and could hurt a user, though it's documented or looks deliberate.

1. **A second `--decisions` silently replaces the first.** With `--decisions mine.txt --decisions
   doubts.txt`, a span that mine.txt keeps was inverted, with exit code 0. Adding `--doubts mine.txt`
   then emptied mine.txt. The last option usually wins in a command, but `--leave` adds up, and
   README.md tells you to keep two lists.
2. **A size in the header that's too small is believed.** Of 10 s with a header that says 1 s, as a
   recorder's crash may leave, 9 s are neither judged nor repaired. Only the length shows it.
3. **With a size of 0xFFFFFFFF and no RF64 size, tags after the sound are mixed as samples.** A `LIST`
   chunk after flipped sound came out garbled.
4. **A lone healthy sound of 0.3 s gets the repair of sound that's 30 s of silence away.** Between two
   flipped takes, it was inverted, and its row says `0.0 dB  all`. Should a repair that makes its own
   row vanish in mono ever be sure?
5. **Real sound on a weak side is replaced as dead,** with no `?`. That was so for a second voice 42 dB
   down, and for a steady drone 22 dB down.
6. **A panned solo of 4 s is centered,** by a raise of 14 dB.
7. **Noise on the right that follows the left's level is decoded,** and so ends up in both ears.
8. **A one-sample click on a weak side is raised with it.** At 30 dB down, a click of 0.05 came out at
   full scale, 12 dB over the speech's peaks.
9. **Hum stays in one ear through a long pause** in a dead stretch. That one is reported.

### What else was tried, with no bug found

- About 3,300 random recordings of up to seven parts, with every fault, hiss, hum and `--leave`. None
  panicked. Rows that say `none` came out exactly, apart from declared crossfades in silence. The
  doubts were always accepted, and named their rows. Random decisions gave their mix and changed
  nothing further off, apart from turning down. One of these recordings showed bug 1 by chance.
- Nine patterns of five hours at 8 kHz, such as ticking, cutting out and constant turning down. Each
  took under 2 s, even with its doubts given back and `--out`.
- An empty recording, one that's cut short, and rates of 1 Hz and 4 GHz. Lists with huge numbers,
  CR LF or UTF-16.
- Outputs that are pipes, devices or folders, or have very long or non-UTF-8 names. The input or the
  list as an output, by way of standard input. An input that's changed or replaced during a save, two
  saves to one name at once, and SIGTERM during a save.

Only 16-bit files were run. The code for the other encodings, and for RF64, was only read.

## 2027-01-09, second review, of ca2c1bf

Four more bugs, all in the diagnosis, numbered on from those above. No code has changed since then.
Each of the four is a sure repair, with no `?`, and exits with 0.

The inputs are written and run as above. There are two more kinds of part:
- A part that's "N dB down" has the same sine on both sides, with the right N dB lower.
- A "wide" part has a peak p, a gap g in dB and a correlation c. With a = sin(2π·200t),
  b = sin(2π·300t) and e = p·(1 + 0.5·sin(2πt)), its left is e·a, and its right is
  e·10^(-g/20)·(c·a + √(1 - c²)·b). That's like a room heard through two microphones.

Bugs 3 to 5 also show with speech-like sound.

### Bug 3: a whole take that leans a little to the left gets its neighbor's repair

Unlike bugs 1 and 2, this needs no brief sound. Every part lasts 8 s or more.

- **Input:** 20 s wide (0.03, 3.5 dB, 0.45), 8 s that are 20 dB down (200 Hz, 0.7), and the same 20 s
  again. That's quiet room sound around a loud line from one side.
- **Right answer:** the wide parts come out as they went in. Alone, each is "borderline" and left, and
  so it is here if the middle lasts 10 s. Rule 4 leaves what's uncertain, and NOTES.md says that no
  passage of 2 s gets a gain that's about 4 dB off.
- **What it did:** it raised all 48 s. The wide parts went in with the right 3.5 dB below the left,
  and came out with it 14.9 dB above. `--doubts` saves nothing.

      0:00.000  0:48.000     2.2 dB  0.3 dB  uneven levels  raise right 18.4 dB

It was also seen with:
- 5 s of silence on each side of the middle part.
- True sum and difference (0.05, 10 dB, 0) for the wide parts. Alone, that's decoded. Here its
  difference was raised by 19 dB.
- No loud part at all: 60 s of true sum and difference (0.2, 10 dB, 0), and then 20 s wide (0.2,
  3.5 dB, 0.45). One row decodes all 80 s, with or without 10 s of silence between the two. The
  second take comes out 3 dB louder, with its image changed, though alone it's left as "borderline".

### Bug 4: a conversation is repaired as two faults, if one speaker is quiet

- **Input:** 4 s at 200 Hz (left 0.04, right 0.002), and then 4 s at 300 Hz (left 0.001, right 0.02),
  all twice. That's two people on a microphone each, with the same bleed of 26 dB both ways.
- **Right answer:** it's only reported. NOTES.md says that "a lean to one side is uncertain if similar
  sound leans the other way within 10 s". The same file at twice the level is left alone, as "the
  sound moves from side to side". So is one with both speakers at 0.02.
- **What it did:** it put both speakers in the center, so they no longer have a side each. `--doubts`
  saves nothing.

      0:00.000  0:04.000     2.6 dB  0.0 dB  uneven levels  raise right 26.0 dB
      0:04.000  0:08.000     2.6 dB  0.0 dB  dead left      copy right to left

It was also seen with two loud speakers (0.5), whose bleeds are 39 dB and 41 dB down.

### Bug 5: a wide gap that changes for seconds keeps one gain

- **Input:** 10 s that are 30 dB down, 2.5 s that are 22 dB down, and 10 s that are 30 dB down (all
  200 Hz, 0.3). That's a bad contact that shifts.
- **Right answer:** the middle has its own row, or is left. NOTES.md says that "a new stretch begins
  before that gain would be about 4 dB off for any passage of 2 s or more", and README.md that a
  raise's "gain suits every part of its stretch that lasts".
- **What it did:** one row says `raise right 28.0 dB`. In the middle, the right comes out 6 dB above
  the left.

It was also seen the other way, with 30 s on each side of the middle:
- 30 dB down, with 3 s at 39 dB. Those stay 8.8 dB apart.
- 32 dB down, with 10 s at 38 dB. Those stay 5.5 dB apart.

### Bug 6: a raise makes a burst in a very quiet recording

- **Input:** 5 s that are 19 dB down (200 Hz, 0.003), 0.3 s healthy (200 Hz, 0.0013), and the same 5 s
  again. That's a take at -53 dBFS, whose contact closes during a soft word.
- **Right answer:** no burst, by rule 11. README.md says that "a raise makes no block over 6 dB louder
  than the recording's loudest". At ten times the level, that moment is left and reported.
- **What it did:** one row says `raise right 19.0 dB`. For 0.3 s the right is at -41.8 dBFS, which is
  11.7 dB over anything in the input.

### Also for the owner to decide

10. **Bug 1 can erase a side, too.** The right has a steady tone (300 Hz, 0.01) for 30 s, only 12 dB
    below the left (200 Hz, 0.04), and is left alone. Add 0.5 s in which the left is at 0.9, and all
    of the right is replaced as dead. The cure for bug 1 should be tried on this.
11. **A healthy recording from spaced microphones is inverted, by the notes that it plays.** With the
    right 1 ms late, and a scale from 220 to 523 Hz in notes of 1.5 s, the last seven were a sure flip.
12. **Short, loud sounds that are only on one side are erased as clicks.** Seven hits of 60 ms on the
    right, 1.5 s apart and louder than the left, were all replaced. The row only says `dead right`.
13. **A steady buzz is dead at 50 Hz, but not at 60 Hz.** That's with one pulse in each cycle, dying
    away in 1 ms, and 25 dB down. At 60 Hz it misses README.md's test of steady, though rule 10 seems
    to cover it. On the left, the row proposes to raise the buzz by 25.3 dB.
14. **A real fault between two takes of sum and difference is decoded with them.** That was so for 4 s
    that were flipped and 9 dB down. They stayed 6.5 dB apart, and had no row of their own.
15. **A list whose lines end with a bare CR is skipped whole, if it starts with a comment.** A span
    that it keeps was inverted, with exit code 0. Without the comment, it's refused.
16. **A draft that a kill leaves looks like a whole recording.** On several cores it has the full
    length and a good header, with silence wherever it wasn't written. Given as the input, with the
    same `--out` as before, it was removed by that save, though it's then "my original".

### What else was tried, with no bug found

- 1,500 random files in all four encodings, at 8 to 192 kHz, as RIFF, RF64 and BW64, with plain and
  extensible headers, and tags before and after. They had clipped sound, floats far over full scale,
  and in half of them random decisions. A separate program checked that `none` is exact, that each
  repair is the mix that its row names, that no block gets a new peak over full scale, and that both
  columns of mono loss match the samples. One core and four gave the same bytes and report.
- 5,000 random recordings with parts of 3 to 15 s, within 10 dB of each other, and every fault. No
  healthy part had over 0.3 s of its sound changed. In 2,000 more, healthy sound beside a dead side
  was kept to the frame, wherever it was above the hiss.
- Those 2,000 outputs were given back to the program. Two got a further repair of over a second, and
  each was the raise that the first run had proposed.
- An RF64 file of 4.6 GB, with a fault past 4 GB and a tag at its end. Its save went on through
  SIGHUP when that was ignored, as under nohup, and through being stopped for 70 s.
- A limit on file size, a closed or full standard output, and doubts sent to `/dev/stdout`,
  `/dev/fd/3` or `/dev/full`.

All sound was synthesized, again.
