#!/bin/sh
set -e
# Plans shows of real size and beyond, from C++.

out=tmp/long_songs
. hosts/cpp/build_for_tests.sh

build full_size
$out/full_size long_songs
