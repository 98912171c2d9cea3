#!/bin/sh
# Tries the built program, $PROGRAM, on what a simulated disk can't show. It runs in an empty folder.
set -e

fail() { echo "$*"; exit 1; }
same() { [ "$1" = "$2" ] || fail "expected '$2', but got '$1'"; }
snapshot() { ls -AR .; }

mkdir -p photos/in stick
ln -s photos shortcut
cd photos
echo scan > in/a.tif
echo 'Source=a.tif' > in/a.pp3
chmod 440 in/a.tif in/a.pp3
touch -d 1962-06-01 in/a.tif

# A copy keeps the mode and the date.
"$PROGRAM" copy in/a.tif ../stick > /dev/null
same "$(stat -c '%a %Y' ../stick/a.tif)" "$(stat -c '%a %Y' in/a.tif)"

# With --new, dates don't count, and what's there is left untouched.
touch -d 2001-01-01 ../stick/a.tif
there=$(stat -c '%i %y %z' ../stick ../stick/*)
same "$("$PROGRAM" copy --new in/a.tif ../stick | grep -c ' is already at ')" 2
same "$(stat -c '%i %y %z' ../stick ../stick/*)" "$there"

# Nor is a pipe opened to compare it.
mkdir ../piped
mkfifo ../piped/a.tif ../piped/a-2.pp3
"$PROGRAM" copy --new in/a.tif ../piped | grep -q -- '-> .*/piped/a-3.tif$'

# A rename moves the file itself, and one that's rewritten keeps its mode.
inode=$(stat -c %i in/a.tif)
"$PROGRAM" rename in/a.tif gran > /dev/null
same "$(stat -c %a in/gran.pp3) $(cat in/gran.pp3)" '440 Source=gran.tif'
same "$(stat -c %i in/gran.tif)" "$inode"

# Links and pipes are never followed, read or moved.
ln -s ../../stick/a.pp3 in/gran.xmp
mkfifo in/gran.txt
same "$("$PROGRAM" check)" "$(printf 'stray in/gran.txt\nstray in/gran.xmp')"
rm in/gran.xmp in/gran.txt

# Nor does a command on a link act on the frame that it leads to.
ln -s in/gran.tif best.tif
if "$PROGRAM" discard best.tif 2> ../err; then fail 'a link was taken for its scan'; fi
same "$(cat ../err)" "negatives: best.tif is a link, not a scan"
rm best.tif

# The archive can be named through a link, from another folder.
(cd .. && "$PROGRAM" -a shortcut move shortcut/in/gran.tif shortcut/1962/june > /dev/null)
same "$(ls 1962/june)" "$(printf 'gran.pp3\ngran.tif')"

# A path may lead through links outside the archive and inside it, but not through a pipe or a loop.
ln -s . here
ln -s loop ../loop
mkfifo ../pipe
touch f1.tif f2.tif warm.icc
outside=$(dirname "$PWD")
printf 'A=%s\nB=%s\nC=%s\n' "$outside/shortcut/here/warm.icc" "$outside/loop/a.icc" "$outside/pipe/a.icc" > f1.pp3
echo 'Profile=warm.icc' > f2.pp3
"$PROGRAM" discard f2.tif 2>&1 | grep -qx 'warm.icc stays (shared)'
same "$("$PROGRAM" move f1.tif ../shortcut/here/1961 2>&1 > /dev/null)" ''
same "$(head -n 1 1961/f1.pp3)" "A=$outside/shortcut/here/1961/warm.icc"
rm -r here 1961 .discarded

# A name needn't be UTF-8.
latin=$(printf 'm\351m\351')
"$PROGRAM" rename 1962/june/gran.tif "$latin" > /dev/null
same "$(cat "1962/june/$latin.pp3")" "Source=$latin.tif"

# A destination that can't exist is refused, and doesn't stop the family from being put back.
mkdir -p 1964 1962/june/prints
ln -s ../in 1964/prints
touch 1964/plain "1962/june/prints/$latin.jpg"
long=$(printf '%0252d' 0)
before=$(snapshot)
for change in "rename $long" "move new/$long$long/x" "copy new/$long$long" "move 1964" "copy 1964" \
  "move 1964/plain/x"; do
  code=0
  "$PROGRAM" "${change% *}" "1962/june/$latin.tif" "${change#* }" 2> ../err || code=$?
  [ "$code" = 1 ] || fail "$change exited with $code: $(cat ../err)"
  same "$(snapshot)" "$before"
done
rm -r 1964

# A frame that the scanner is still writing stays where it is.
exec 3> in/b.tif
if "$PROGRAM" move in/b.tif 1963 2> ../err 3>&-; then fail 'a file that was being written moved'; fi
same "$(cat ../err)" 'negatives: another program is writing in/b.tif'
exec 3>&-

# A long copy is stopped partway. SIGTERM puts it back at once, and after SIGKILL the next run does.
truncate -s 4G in/b.tif
echo notes > in/b.txt
before=$(snapshot)
for signal in TERM KILL; do
  "$PROGRAM" copy in/b.tif 1963 > /dev/null 2>&1 &
  copier=$!
  until ls -A 1963 2> /dev/null | grep -q negatives; do kill -0 "$copier"; done
  kill -s "$signal" "$copier"
  if wait "$copier" 2> /dev/null; then fail "the copy outlived SIG$signal"; fi
  if [ "$signal" = KILL ]; then
    same "$("$PROGRAM" check 2>&1)" 'negatives: an interrupted change has been put back'
  fi
  same "$(snapshot)" "$before"
done
