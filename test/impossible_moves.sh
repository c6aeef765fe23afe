#!/bin/sh
set -e
# Counts the questions that are asked about cameras which can't make some moves, from C++.

out=tmp/impossible_moves
flags=-O2
. hosts/cpp/build_for_tests.sh

build waits
$out/waits impossible_moves
