#!/bin/sh
# Releases the library for C, and runs the demo and the C tests. It runs in the package's folder.
set -eu

stet release --no-tests --lib c envelopes.stet -o dist/c

# README.md says that the header calls each claim proved, apart from those about every method.
grep -q '^// Claims proved' dist/c/envelopes.h
awk '
  /^\/\/ Claims .* not proved/ { is_listing = 1; next }
  !/^\/\/ - / { is_listing = 0 }
  is_listing && !/^\/\/ - `every (pub )?method/ { print "not proved: " $0; is_wrong = 1 }
  END { exit is_wrong }
' dist/c/envelopes.h

build() {
  name=$1
  shift
  cc -O2 -Wall -Wextra -Werror "$@" -iquote dist/c "hosts/c/$name.c" hosts/c/controller.c hosts/c/disk.c \
    hosts/c/simulator.c hosts/c/simulated_disk.c dist/c/libenvelopes.a -pthread -o "dist/$name"
}

build demo
dist/demo > dist/demo.log
grep -q '^restart: ' dist/demo.log
grep -q '^look in the tray for letter' dist/demo.log
grep '^closed: 12 mailed, 0 withdrawn' dist/demo.log

build test
dist/test

build restart_test
dist/restart_test

build allowance_test -DALLOWANCE=6
dist/allowance_test

build gatherer_test -DALLOWANCE=6
dist/gatherer_test

build gate_test -DALLOWANCE=6
dist/gate_test

build log_test -DALLOWANCE=6
dist/log_test
