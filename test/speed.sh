#!/bin/sh
# Checks that locating is quick enough. Tests in Stet aren't optimized, so they can't.
set -eu

stet build bench/speed.stet -o tmp/speed
tmp/speed
