#!/bin/sh
set -e
# Plans full-size shows whose pins leave little slack, from C++.

out=tmp/tight_pins
. hosts/cpp/build_for_tests.sh

build full_size
$out/full_size tight_pins
