#!/bin/sh
# Checks that `stet eval` can still set up the tests' small mine. It finds `play` in src/main.tests
# by its shape, so a change there can break it while every test passes.
cd "$(dirname "$0")/.." || exit
printed=$(stet eval src/main.stet 'small_mine.small_mine().trucks.size' 2>&1)
case $printed in
  *'trucks.size => 4'*) ;;
  *) echo "$printed"; exit 1 ;;
esac
