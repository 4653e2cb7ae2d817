#!/bin/sh
# Runs the C++ tests of steering. It builds in a folder of its own, since hosts.sh runs beside it.
set -eu

make --silent DIST=dist/steering dist/steering/steering_tests
dist/steering/steering_tests
