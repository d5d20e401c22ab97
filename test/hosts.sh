#!/bin/sh
# Builds the library for C, and runs the demo and the C tests. It runs in the package's folder.
set -eu

stet build --lib c envelopes.stet -o dist/c

build() {
  cc -O2 -Wall -Wextra -Werror -iquote dist/c "hosts/c/$1.c" hosts/c/controller.c hosts/c/simulator.c \
    dist/c/libenvelopes.a -pthread -o "dist/$1"
}

build demo
dist/demo > dist/demo.log
grep '^closed: 12 mailed, 0 withdrawn' dist/demo.log

build test
dist/test
