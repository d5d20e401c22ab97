#!/bin/sh
# Releases the library for C, and runs the demo and the C tests. It runs in the package's folder.
set -eu

stet release --no-tests --lib c envelopes.stet -o dist/c

# README.md says that the header calls each claim proved, apart from those about every method.
grep -q '^// Claims proved' dist/c/envelopes.h
awk '
  /^\/\/ Claims .* not proved/ { is_listing = 1; next }
  !/^\/\/ - / { is_listing = 0 }
  is_listing && !/^\/\/ - `every (pub )?method/ { print "not proved: " $0; is_wrong = 1 }
  END { exit is_wrong }
' dist/c/envelopes.h

# Builds a program on the simulated machine. Any further arguments go to the compiler.
build() {
  source=$1 program=$2
  shift 2
  cc -O2 -Wall -Wextra -Werror "$@" -iquote dist/c -iquote hosts/c "$source" hosts/c/controller.c \
    hosts/c/disk.c hosts/c/simulator.c hosts/c/simulated_disk.c dist/c/libenvelopes.a -pthread -o "$program"
}

build hosts/c/demo.c dist/demo
dist/demo > dist/demo.log
grep -q '^restart: ' dist/demo.log
grep -q '^look in the tray for letter' dist/demo.log
grep '^closed: 12 mailed, 0 withdrawn' dist/demo.log

run_test() {
  name=$1
  shift
  build "hosts/c/tests/${name}_test.c" "dist/${name}_test" hosts/c/tests/support.c "$@"
  "dist/${name}_test"
}

for source in hosts/c/tests/*_test.c; do run_test "$(basename "$source" _test.c)"; done

# These have to pass on paper with no allowance too.
for name in job restart; do run_test $name -DALLOWANCE=0; done
