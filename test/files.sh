#!/bin/sh
# Runs the built program, $PROGRAM, with the kinds of file that the simulated disk doesn't have.
set -eu

printf 'width 130\npiece sash\ncut 1\nallowance 15\ngrain 0,0 1,0\noutline 0,0 300,0 0,100\n' > job

exits_with() {
  expected=$1 code=0
  shift
  "$PROGRAM" "$@" > out || code=$?
  test "$code" = "$expected" || { echo "gown $* exited with $code, not $expected" >&2; exit 1; }
}

# Devices and pipes aren't read. The drawing goes to a device, but not to a named pipe.
ln -s /dev/zero zeros
mkfifo pipe
exits_with 0 job /dev/null
exits_with 0 job zeros
exits_with 3 job pipe
"$PROGRAM" job /dev/stdout | grep -c '^<svg xmlns\|^Unroll' | grep -qx 2

# A file is kept even if it's saved during the run. The program waits for its job until then.
exits_with 2 pipe late &
{ echo ivory > late; cat job; } > pipe
wait $!
test "$(cat late)" = ivory
test ! -s out
