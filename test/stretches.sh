#!/bin/sh
# Runs the C++ tests of where a survey stops. It builds in a folder of its own, as fit.sh does.
set -eu

make --silent DIST=dist/stretches dist/stretches/stretch_tests
dist/stretches/stretch_tests
