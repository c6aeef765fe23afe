#!/bin/sh
set -e
# Revises long songs with some of their beats opened, from C++.

out=tmp/opened_beats
flags=-O2
. hosts/cpp/build_for_tests.sh

build opened
$out/opened
