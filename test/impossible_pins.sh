#!/bin/sh
set -e
# Times the refusal of impossible pins in long songs, from C++.

. test/cpp/build.sh
run optimized test/cpp/waits.cpp impossible_pins
