#!/bin/sh
# Runs the C++ tests of the plain fit. Scripts run side by side, so each builds in a folder of its own.
set -eu

make --silent DIST=dist/fit dist/fit/tests
dist/fit/tests
