#!/bin/sh
# Checks that the built program explains itself, how it exits when it can't start work, and where it
# saves.
set -e

exits_with() {
  expected=$1
  shift
  code=0
  "$PROGRAM" "$@" > printed 2>&1 || code=$?
  [ "$code" = "$expected" ] || { echo "$*: exited with $code: $(cat printed)"; exit 1; }
}

exits_with 0 --help
grep -q 'usage: untangle' printed

exits_with 2

exits_with 1 missing.wav
grep -q 'no such file or folder' printed

# A tiny recording, to try the places where an output can go.
printf 'RIFF\050\0\0\0WAVEfmt \020\0\0\0\1\0\2\0\100\37\0\0\0\175\0\0\4\0\020\0data\4\0\0\0abcd' > in.wav

exits_with 0 in.wav -o /dev/null

exits_with 1 in.wav -o in.wav/
exits_with 1 in.wav -o missing/out.wav
grep -q '"missing/out.wav": no such file or folder' printed

# The original is refused under any other name, and is the same file afterward.
ln -s in.wav soft.wav
ln in.wav hard.wav
ln -s . here
for name in soft.wav hard.wav here/in.wav "$PWD/in.wav"; do
  exits_with 2 in.wav -o "$name"
  exits_with 2 "$name" -o in.wav
  [ in.wav -ef hard.wav ]
done

# So is the list of decisions. That may be a pipe, but not a folder.
echo '# nothing yet' > mine.txt
ln -s mine.txt soft.txt
ln mine.txt hard.txt
for name in mine.txt soft.txt hard.txt here/mine.txt; do
  exits_with 2 in.wav --decisions mine.txt -o "$name"
  exits_with 2 in.wav --decisions "$name" -o mine.txt
done

grep -q 'nothing yet' mine.txt
printf '\nnonsense' | exits_with 1 in.wav --decisions /dev/stdin
grep -q 'line 2' printed
exits_with 1 in.wav --decisions .

# The doubts can't be any of the other files, under any name.
for name in soft hard; do
  exits_with 2 in.wav --doubts $name.wav
  exits_with 2 in.wav --decisions mine.txt --doubts $name.txt
  exits_with 2 in.wav -o mine.txt --doubts $name.txt
done

exits_with 1 in.wav --doubts in.wav/
[ in.wav -ef hard.wav ]
grep -q 'nothing yet' mine.txt
exits_with 2 in.wav --doubts here/new -o "$PWD/new"
[ ! -e new ]

# A link to nothing only shows where it leads once the doubts are saved, and they're then kept.
ln -s new dangling
for options in '--doubts dangling -o new' '--doubts new -o dangling'; do
  exits_with 2 in.wav $options
  cmp new /dev/null
  rm new
done

# A link is followed, and a file that's replaced keeps its mode.
echo earlier > kept.wav
chmod 640 kept.wav
ln -s kept.wav link.wav
for name in link.wav kept.wav; do
  echo earlier > kept.wav
  exits_with 0 in.wav -o $name
  cmp in.wav kept.wav
  [ -L link.wav ]
  ls -l kept.wav | grep -q '^-rw-r-----'
done

umask 022
exits_with 0 in.wav -o new.wav
ls -l new.wav | grep -q '^-rw-r--r--'
