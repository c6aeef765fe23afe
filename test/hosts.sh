#!/bin/sh
set -e
# Runs the C++ tests and the demo.

out=tmp/hosts
. hosts/cpp/build_for_tests.sh

build tests
$out/tests

# The demo keeps its two pins, and owns up to the blocked view in the second.
build demo
$out/demo > $out/demo.txt
grep -q 'beats  1-4   camera 1  wide' $out/demo.txt
grep -q 'beats 61-64  camera 2  Yerin' $out/demo.txt
grep -q 'is blocked for 2 beats' $out/demo.txt

# Its revision changes two shots, and reprints just their cameras' cards.
sed -n '/^CHANGES/,$p' $out/demo.txt > $out/revision.txt
grep -q '  8  beats 33-36  camera 3  Haeun   was beats 33-40' $out/revision.txt
grep -q ' 8A  beats 37-40  camera 4  Minseo  is new' $out/revision.txt
test "$(grep '^CAMERA' $out/revision.txt | tr '\n' ' ')" = 'CAMERA 3 CAMERA 4 '
