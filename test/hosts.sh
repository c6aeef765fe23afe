#!/bin/sh
set -e
# Runs the C++ tests and the demo.

. test/cpp/build.sh

run sanitized test/cpp/boundary.cpp

# The demo keeps its two pins, and owns up to the blocked view in the second.
run sanitized hosts/cpp/demo.cpp > $out/demo.txt
grep -q 'beats  1-4   camera 1  wide' $out/demo.txt
grep -q 'beats 61-64  camera 2  Yerin' $out/demo.txt
grep -q 'is blocked for 2 beats' $out/demo.txt

# Its revision changes two shots, and reprints just their cameras' cards.
sed -n '/^CHANGES/,/^NEW LABELS/p' $out/demo.txt > $out/revision.txt
grep -q '  8  beats 33-36  camera 3  Haeun   was beats 33-40' $out/revision.txt
grep -q ' 8A  beats 37-40  camera 4  Minseo  is new' $out/revision.txt
test "$(grep '^CAMERA' $out/revision.txt | tr '\n' ' ')" = 'CAMERA 3 CAMERA 4 '

# It ends by renumbering the revision's 14 shots from 100, which reprints every card.
sed -n '/^NEW LABELS/,$p' $out/demo.txt > $out/renumbering.txt
grep -q '  0  is now 100' $out/renumbering.txt
grep -q ' 8A  is now 109' $out/renumbering.txt
grep -q '^109  17.28-19.20 s  Minseo' $out/renumbering.txt
test "$(grep -c 'is now' $out/renumbering.txt)" = 14
test "$(grep -c '^CAMERA' $out/renumbering.txt)" = 4
