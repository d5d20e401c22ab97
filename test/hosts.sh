#!/bin/sh
# Releases the library for C, and runs the demo and the C tests. It runs in the package's folder.
set -eu

stet release --no-tests --lib c envelopes.stet -o dist/c

# README.md says that the header calls each claim proved, apart from those about every method.
grep -q '^// Claims proved' dist/c/envelopes.h
awk '
  /^\/\/ Claims .* not proved/ { is_listing = 1; next }
  !/^\/\/ - / { is_listing = 0 }
  is_listing && !/^\/\/ - `every (pub )?method/ { print "not proved: " $0; is_wrong = 1 }
  END { exit is_wrong }
' dist/c/envelopes.h

# Builds a program on the simulated machine. Any further arguments go to the compiler.
build() {
  source=$1 program=$2
  shift 2
  cc -O2 -Wall -Wextra -Werror "$@" -iquote dist/c -iquote hosts/c "$source" hosts/c/controller.c \
    hosts/c/disk.c hosts/c/simulator.c hosts/c/simulated_disk.c dist/c/libenvelopes.a -pthread -o "$program"
}

build hosts/c/demo.c dist/demo
dist/demo > dist/demo.log
grep -q '^restart: ' dist/demo.log
grep -q '^look in the tray for letter' dist/demo.log
grep '^closed: 12 mailed, 0 withdrawn' dist/demo.log

# Builds and runs the test program at a path, in a folder. Any further arguments go to the compiler.
run_test() {
  test=$1 folder=$2
  shift 2
  mkdir -p "$folder"
  build "$test" "$folder/$(basename "$test" .c)" hosts/c/tests/support.c "$@"
  "$folder/$(basename "$test" .c)"
}

for test in hosts/c/tests/*_test.c; do run_test "$test" dist/tests; done &
with_allowance=$!

# The tests that don't depend on the allowance also have to pass without one.
for name in gatherer header jam job restart; do
  run_test "hosts/c/tests/${name}_test.c" dist/tests_without_allowance -DALLOWANCE=0
done &
without_allowance=$!

status=0
wait $with_allowance || status=1
wait $without_allowance || status=1
exit $status
