#!/bin/sh
# Surveys real folders with the built program, $PROGRAM. It runs in an empty folder.
set -eu
export XDG_CONFIG_HOME="$PWD/config"

# Checks that a survey of the first argument succeeds, and lists just the others, in order.
expect_listed() {
  "$PROGRAM" "$1" > out
  shift
  sed -n 's/^ *[0-9][0-9 ]*  //p' out > listed
  printf '%s\n' "$@" | diff - listed
}

mkdir -p plain/old/a/b plain/new plain/zero plain/pipe
touch plain/zero/file plain/old/a/.DS_Store
mkfifo plain/pipe/Thumbs.db
expect_listed plain plain/old plain/new

# A pipe or a socket is content inside a cache too.
mkdir -p special/pipe/@eaDir special/socket/@eaDir/below special/file/@eaDir
mkfifo special/pipe/@eaDir/a
python3 -c 'import socket; socket.socket(socket.AF_UNIX).bind("special/socket/@eaDir/below/a")'
touch special/file/@eaDir/a
expect_listed special special/file

# A name can hold any bytes.
mkdir -p "odd/$(printf 'a\nb')" "odd/$(printf '\377')"
expect_listed odd 'odd/a\x0ab' 'odd/\xff'
"$PROGRAM" -0 odd | xargs -0 rmdir
rmdir odd

# A link that can't be followed gives a warning and exit code 1, and the paths only with --anyway.
mkdir -p partial/old
ln -s /proc/self/cwd partial/link
code=0
"$PROGRAM" -0 partial > out 2> warnings || code=$?
test "$code" = 1
test ! -s out
tail -n 1 warnings | grep -q 'held back.*--anyway'
code=0
"$PROGRAM" -0 --anyway partial > out 2> warnings || code=$?
test "$code" = 1
printf 'partial/old\0' | cmp - out
grep -q "^hollow: can't follow partial/link: " warnings

# A list that couldn't be written isn't a success.
code=0
"$PROGRAM" -0 plain > /dev/full 2> warnings || code=$?
test "$code" = 2

# With no home folder, the built-in rules apply.
env -i "$PROGRAM" -0 plain > out
printf 'plain/old\0plain/new\0' | cmp - out

mkdir -p config/hollow
echo 'litter file' > config/hollow/rules
expect_listed plain plain/new plain/old/a/b plain/zero
