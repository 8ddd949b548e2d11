#!/bin/sh
# Tries the built program, $PROGRAM, on real files. It runs in an empty folder.
set -eu

# Usage: refused MESSAGE ARGUMENT...
# The program exits with 1, and gives just this message.
refused() {
  message=$1
  shift
  code=0
  "$PROGRAM" "$@" 2> err || code=$?
  if [ "$code" != 1 ] || [ "$(cat err)" != "ekiphrase: $message" ]; then
    echo "$*: expected \"$message\", but it exited with $code and said:" | cat - err >&2
    exit 1
  fi
}

python3 "$(dirname "$0")/voice.py" recordings mamonaku shinjuku desu
"$PROGRAM" build recordings/*.wav -o line.bank > report
[ "$(grep -c ' searched$' report)" = 3 ]

# Two bits stand for sixteen, so the bank is about an eighth of the recordings' size.
[ "$(wc -c < line.bank)" -lt "$(($(cat recordings/*.wav | wc -c) / 8 + 100))" ]

"$PROGRAM" say line.bank mamonaku shinjuku shinjuku desu -o arrival.wav
for name in mamonaku shinjuku shinjuku desu; do
  "$PROGRAM" say line.bank "$name" -o - | tail -c +45
done > separately
tail -c +45 arrival.wav | cmp - separately

refused "missing from line.bank: shibuya" say line.bank mamonaku shibuya desu -o refused.wav
[ ! -e refused.wav ]

# A bank that's sent down a pipe has no report mixed into it.
"$PROGRAM" build recordings/*.wav -o /dev/stdout | cmp - line.bank

# A recording isn't written over by way of a link, or of a descriptor that the shell has opened.
cp recordings/desu.wav take.wav
ln -s take.wav link.bank
for out in take.wav link.bank /dev/stdout /dev/fd/3; do
  refused "$out: it isn't a phrase bank, so it won't be replaced" \
    build recordings/shinjuku.wav -o "$out" 1<> take.wav 3<> take.wav
  cmp take.wav recordings/desu.wav
done

# A device, and a file that the shell has just emptied, have nothing to lose.
"$PROGRAM" build recordings/*.wav -o /dev/null | cmp - report
"$PROGRAM" build recordings/*.wav -o /dev/stdout > redirected.bank
cmp redirected.bank line.bank

# A take that's saved under the bank's name while the build is under way is spared too. Opening the
# pipe waits until the build is reading from it.
mkfifo slow.wav
timeout 60 sh -c '{ cp take.wav late.wav; cat take.wav; } > slow.wav' &
refused "late.wav: it isn't a phrase bank, so it won't be replaced" build slow.wav -o late.wav
wait $!
cmp late.wav take.wav

# An announcement isn't added to its own bank, however standard output is spelled.
for out in /dev/stdout -; do
  cp line.bank own.bank
  refused "own.bank: the output would overwrite this input" say own.bank desu -o "$out" >> own.bank
  cmp own.bank line.bank
done

# An announcement spares a take, also one that the shell has opened.
for out in take.wav link.bank /dev/fd/3; do
  refused "$out: it isn't empty, so it won't be replaced without --replace" \
    say line.bank desu -o "$out" >> take.wav 3<> take.wav
  cmp take.wav recordings/desu.wav
done

# A stream needs no --replace, though it goes to the end of a file. Nor does a device or a pipe.
"$PROGRAM" say line.bank desu -o said.wav
ln -s /dev/stdout printed
for out in - /dev/stdout /dev/fd/1 /proc/self/fd/1 printed /dev/stderr /dev/fd/2 /proc/self/fd/2; do
  cp take.wav joined
  "$PROGRAM" say line.bank desu -o "$out" >> joined 2>&1
  cat take.wav said.wav | cmp - joined
done
"$PROGRAM" say line.bank desu -o /dev/null
"$PROGRAM" say line.bank desu -o /dev/fd/3 3>&1 > /dev/null | cmp - said.wav
"$PROGRAM" say line.bank desu -o /dev/fd/3 3> opened.wav
cmp opened.wav said.wav
timeout 60 cmp slow.wav said.wav &
timeout 60 "$PROGRAM" say line.bank desu -o slow.wav
wait $!

# A name in Shift JIS is refused, since nobody could ask for it. This one is 新宿.
shinjuku=$(printf '\220V\217h.wav')
cp recordings/shinjuku.wav "$shinjuku"
refused "\x{90}V\x{8f}h.wav: its name isn't UTF-8, so rename it in UTF-8" \
  build recordings/desu.wav "$shinjuku" -o refused.bank > report
[ ! -e refused.bank ]
[ ! -s report ]

# So is a name with U+10FE90, which would be saved as other bytes. A folder's name may have it.
private=$(printf '\364\217\272\220')
shown='\x{f4}\x{8f}\x{ba}\x{90}'
mkdir "$private"
cp take.wav "$private/eki$private.wav"
cp take.wav "$private/eki.$private"
refused "$shown/eki$shown.wav: its name has a character from U+10FE80 to U+10FEFF, so rename it" \
  build "$private/eki$private.wav" -o refused.bank
[ ! -e refused.bank ]
"$PROGRAM" build "$private/eki.$private" -o eki.bank > report
"$PROGRAM" say eki.bank eki -o - | cmp - said.wav

# A timetable's folder may be deep, or a link to an empty one, or the one that it's run in.
echo 'next: mamonaku {stop} desu' > wordings
printf 'id,wording,stop\n1M,next,shinjuku shinjuku\n' > day.csv
mkdir target here
ln -s target linked
for out in 2027/01/08/ linked; do
  "$PROGRAM" timetable line.bank wordings day.csv -o "$out" > listing
  cmp "$out/1M.wav" arrival.wav
done
(cd here && "$PROGRAM" timetable ../line.bank ../wordings ../day.csv -o . && cmp 1M.wav ../arrival.wav)

ln -s nowhere dangling
for out in linked dangling dangling/ slow.wav /dev/null line.bank line.bank/; do
  refused "$out: it isn't an empty folder" timetable line.bank wordings day.csv -o "$out" > listing
  [ ! -s listing ]
done
