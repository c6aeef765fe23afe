#!/bin/sh
set -e
# Replaces every shot of a very long song, from C++.

out=tmp/long_revision
. hosts/cpp/build_for_tests.sh

build full_size
$out/full_size long_revision
