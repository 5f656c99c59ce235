# Reviews

## 2027-01-09, of 24acb49

Two bugs, both in the diagnosis. Each turns healthy sound into sound that vanishes in mono, as a sure
repair. All sound was synthesized.

The inputs below are 16-bit at 48 kHz, run as `untangle in.wav -o out.wav`. A part's left side is a
sine that starts at phase 0, with its peak given as a share of full scale. Its right side is the same
if it's "healthy", and negated if it's "flipped". Both bugs also show with speech-like sound.

### Bug 1: one loud moment decides the repair of all the quieter sound around it

- **Input:** 15 s healthy (200 Hz, 0.02), a flipped thump of 0.2 s (100 Hz, 0.6), and the same 15 s
  again. That's a quiet take with one knock on the microphone stand.
- **Right answer:** the 30 s of healthy sound come out exactly as they went in, as they do without the
  thump. NOTES.md says that a change of under half a second is "treated like the sound around it".
- **What it did:** it inverted the right side of the whole file. The healthy sound was at -37 dBFS in
  mono, and is now digital silence there. It exits with 0, `--doubts` saves nothing, and the report
  says that all 30.2 s now survive in mono:

      0:00.000  0:30.200     8.5 dB  0.7 dB  flipped polarity  invert right

It was also seen with:
- A step of only 20 dB: 5 s healthy (200 Hz, 0.05) on each side of 0.35 s flipped (100 Hz, 0.5).
- An off-center bang: the first input, but the thump lasts 0.3 s and its right is 0.3 times its left.
  All 30.3 s get `raise right 7.4 dB`, so centered sound comes out lopsided. With speech, that raise
  went on and off about 25 times in 30 s, around rows that "would come out far too loud".
- A missed fault: 15 s flipped (200 Hz, 0.02) on each side of a healthy beep of 0.2 s (1 kHz, 0.5).
  The report has one row, `healthy`, with a loss of 0.9 dB, and says that it all survives. In mono,
  only the beep is left.

### Bug 2: healthy sounds of under a second are inverted along with flipped ones

- **Input:** 0.9 s flipped (200 Hz, 0.25), 3 s of silence, 0.9 s healthy (200 Hz, 0.1) and 3 s of
  silence, all twice. That's like a reel of short effects from two sources.
- **Right answer:** the healthy sounds come out as they went in, and the flipped ones are repaired or
  reported. NOTES.md only lets a change go unnoticed "under about half a second, or a second for a
  small one", and a full flip isn't small. With sounds of 1.0 s, every row is right.
- **What it did:** it inverted all four. The report's own row shows the harm, and has no `?`:

      0:03.900  0:04.800     0.0 dB     all  flipped polarity  invert right

It was also seen with:
- No silences, and ten such pairs. The report is then one row of 18 s that goes from 8.6 dB to 0.6 dB,
  and all of it is said to survive, though half of it now cancels completely.
- Both sounds at 0.25. Nothing is repaired or doubted, and the flipped rows say `all  all  healthy`.

### For the owner to decide

Each was tried, and could hurt a user, though it's documented or looks deliberate.

1. **A second `--decisions` silently replaces the first.** With `--decisions mine.txt --decisions
   doubts.txt`, a span that mine.txt keeps was inverted, with exit code 0. Adding `--doubts mine.txt`
   then emptied mine.txt. The last option usually wins in a command, but `--leave` adds up, and
   README.md tells you to keep two lists.
2. **A size in the header that's too small is believed.** Of 10 s with a header that says 1 s, as a
   recorder's crash may leave, 9 s are neither judged nor repaired. Only the length shows it.
3. **With a size of 0xFFFFFFFF and no RF64 size, tags after the sound are mixed as samples.** A `LIST`
   chunk after flipped sound came out garbled.
4. **A lone healthy sound of 0.3 s gets the repair of sound that's 30 s of silence away.** Between two
   flipped takes, it was inverted, and its row says `0.0 dB  all`. Should a repair that makes its own
   row vanish in mono ever be sure?
5. **Real sound on a weak side is replaced as dead,** with no `?`. That was so for a second voice 42 dB
   down, and for a steady drone 22 dB down.
6. **A panned solo of 4 s is centered,** by a raise of 14 dB.
7. **Noise on the right that follows the left's level is decoded,** and so ends up in both ears.
8. **A one-sample click on a weak side is raised with it.** At 30 dB down, a click of 0.05 came out at
   full scale, 12 dB over the speech's peaks.
9. **Hum stays in one ear through a long pause** in a dead stretch. That one is reported.

### What else was tried, with no bug found

- About 3,300 random recordings of up to seven parts, with every fault, hiss, hum and `--leave`. None
  panicked. Rows that say `none` came out exactly, apart from declared crossfades in silence. The
  doubts were always accepted, and named their rows. Random decisions gave their mix and changed
  nothing further off, apart from turning down. One of these recordings showed bug 1 by chance.
- Nine patterns of five hours at 8 kHz, such as ticking, cutting out and constant turning down. Each
  took under 2 s, even with its doubts given back and `--out`.
- An empty recording, one that's cut short, and rates of 1 Hz and 4 GHz. Lists with huge numbers,
  CR LF or UTF-16.
- Outputs that are pipes, devices or folders, or have very long or non-UTF-8 names. The input or the
  list as an output, by way of standard input. An input that's changed or replaced during a save, two
  saves to one name at once, and SIGTERM during a save.

Only 16-bit files were run. The code for the other encodings, and for RF64, was only read.
