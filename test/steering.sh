#!/bin/sh
# Runs the C++ tests of steering. It builds in a folder of its own, as fit.sh does.
set -eu

make --silent DIST=dist/steering dist/steering/steering_tests
dist/steering/steering_tests
