#!/bin/sh
set -e
# Renumbers plans of real size and beyond, from C++.

out=tmp/renumbering
. hosts/cpp/build_for_tests.sh

build full_size
$out/full_size renumbering
