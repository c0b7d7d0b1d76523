#!/bin/sh
# Tries the built program, $PROGRAM, on what only a real Linux disk has: links, pipes, modes, names
# that aren't UTF-8, and files that another process is writing.
set -eu

# Root can read a folder of mode 000, unless the program runs without its capabilities.
run() {
  if [ "$(id -u)" = 0 ]; then setpriv --bounding-set=-all --inh-caps=-all "$@"; else "$@"; fi
}

if ! run true; then
  echo "can't run a program without root's capabilities" > "$SKIP_FILE"
  exit 0
fi

check() {
  code=0
  run timeout 20 "$PROGRAM" news --issue 2026-02-08 > out 2>&1 || code=$?
  [ "$code" = "$1" ] || { echo "expected exit code $1, but got $code: $(cat out)"; exit 1; }
}

expect_text() {
  grep -qF -- "$1" out || { echo "expected '$1', but got: $(cat out)"; exit 1; }
}

snapshot() { find news -printf '%p %s %m %T@ %C@\n' | sort; }

latin1_name=$(printf 'caf\351.txt')
coming=news/2026-02-08
mkdir -p news/standing
echo 'Ask the deacon' > news/standing/hall.txt
for date in 2026-01-04 2026-01-11 2026-01-18 2026-01-25 2026-02-01 2026-02-08; do
  mkdir news/$date
  echo "sermon of $date" > news/$date/sermon.txt
  echo "menu of $date" > "news/$date/$latin1_name"
  ln -s ../standing/hall.txt news/$date/hall.txt
done

echo 'Links inside the archive are followed, and nothing is changed.'
mv news/2026-01-04 news/standing/first
ln -s standing/first news/2026-01-04
ln -sf "$(pwd -P)/news/standing/hall.txt" news/standing/first/hall.txt
mkdir news/standing/youth
echo 'Youth meets on Friday' > news/standing/youth/times.txt
for date in 2026-01-11 2026-01-18 2026-01-25 2026-02-01; do
  ln -s ../standing/youth news/$date/youth
done
check 1
expect_text 'Last seen as 2026-02-01/youth/times.txt'
ln -s ../standing/youth $coming/youth
ln -s standing/hall.txt 'news/hall 2026-01-05.txt'
before=$(snapshot)
check 0
expect_text 'Learned from 5 past issues'
[ "$(snapshot)" = "$before" ]

echo 'A link to last week is carried over, whether symbolic or hard.'
ln -sf ../2026-02-01/sermon.txt $coming/sermon.txt
ln -f "news/2026-02-01/$latin1_name" "$coming/$latin1_name"
check 1
expect_text '2 pieces need attention'
expect_text 'sermon.txt is byte for byte the same as on 1 Feb 2026'
rm $coming/sermon.txt "$coming/$latin1_name"
echo new > $coming/sermon.txt
echo new > "$coming/$latin1_name"

echo 'Past folders that are locked, half locked or gone count neither way.'
chmod 000 news/2026-01-11
chmod 444 news/2026-01-18
ln -s nowhere news/2025-12-28
check 0
chmod 755 news/2026-01-11 news/2026-01-18
expect_text 'Learned from 3 past issues'
expect_text "28 Dec 2025 counts neither way: 2025-12-28: it's a link to nothing"
expect_text '11 Jan 2026 counts neither way'
expect_text '18 Jan 2026 counts neither way'

echo 'So does one with a subfolder that is linked from outside.'
mkdir elsewhere
ln -s ../../elsewhere news/2026-01-25/Samoan
check 0
rm news/2026-01-25/Samoan
expect_text 'Learned from 4 past issues'
expect_text "25 Jan 2026 counts neither way: 2026-01-25/Samoan: it's a link that leads out"

echo 'One with a locked subfolder is still searched for copies.'
mkdir news/2026-02-01/choir
touch news/2026-02-01/choir/songs.txt
cp news/2026-02-01/sermon.txt $coming/sermon.txt
for mode in 000 444; do
  chmod $mode news/2026-02-01/choir
  check 1
  chmod 755 news/2026-02-01/choir
  expect_text 'Learned from 4 past issues'
  expect_text 'sermon.txt is byte for byte the same as on 1 Feb 2026'
  expect_text '1 Feb 2026 counts neither way: news/2026-02-01/choir'
done

echo 'A file that another process is writing is noted.'
exec 3> $coming/sermon.txt
check 1
exec 3>&-
expect_text 'sermon.txt has nothing in it'
expect_text 'sermon.txt is still open for writing'

echo "A pipe, a locked file and links that go nowhere, in circles or outside can't be read."
echo secret > outside
echo new > $coming/sermon.txt
chmod 000 $coming/sermon.txt
mkfifo $coming/pipe
ln -s nowhere $coming/broken
ln -s circle $coming/circle
ln -s . $coming/parent
ln -s ../../outside $coming/escape
ln -s "$(pwd -P)/outside" $coming/absolute
check 1
expect_text "CAN'T BE READ"
expect_text 'sermon.txt: access is denied'
expect_text "pipe: it's a pipe"
expect_text "broken: it's a link to nothing"
expect_text "circle: it's a link that goes in a circle"
expect_text "parent: it's a folder"
expect_text "escape: it's a link that leads out of the archive"
expect_text "absolute: it's a link that leads out of the archive"
