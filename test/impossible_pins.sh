#!/bin/sh
set -e
# Times the refusal of impossible pins in long songs, from C++.

out=tmp/impossible_pins
flags=-O2
. hosts/cpp/build_for_tests.sh

build waits
$out/waits impossible_pins
