#!/bin/sh
set -e
# Swaps single shots of full-size plans, from C++.

out=tmp/swapped_shots
. hosts/cpp/build_for_tests.sh

build full_size
$out/full_size swapped_shots
