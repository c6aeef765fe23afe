#!/bin/sh
set -e
# Builds the library for C, and runs the C++ tests, with a sanitizer to catch leaks.

out=tmp/hosts
stet build --lib c cuts.stet -o $out
flags="-O1 -fsanitize=address,undefined -fno-sanitize-recover=all"
for name in cuts_rt cuts_try; do cc $flags -fexceptions -c $out/$name.c -o $out/$name.o; done

build() {
  program=$1
  shift
  c++ -std=c++20 $flags -Wall -Wextra -Werror -I$out "$@" hosts/cpp/cuts.cpp \
    $out/cuts_rt.o $out/cuts_try.o $out/libcuts.a -pthread -o $out/$program
}

build tests hosts/cpp/tests.cpp
$out/tests

# The demo keeps its two pins, and owns up to the blocked view in the second.
build demo hosts/cpp/demo.cpp
$out/demo > $out/demo.txt
grep -q 'beats  1-4   camera 1  wide' $out/demo.txt
grep -q 'beats 61-64  camera 2  Yerin' $out/demo.txt
grep -q 'is blocked for 2 beats' $out/demo.txt

build full_size hosts/cpp/full_size.cpp
$out/full_size
