#!/bin/sh
# Runs the C++ tests of leaving points out. It builds in a folder of its own, as fit.sh does.
set -eu

make --silent DIST=dist/left_out dist/left_out/left_out_tests
dist/left_out/left_out_tests
