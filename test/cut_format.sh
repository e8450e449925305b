#!/bin/sh
set -e

# The program panics if `open` or `rescue` takes over 10 seconds after an interrupted format.
stet build bench/cut_format.stet -o tmp/cut_format
tmp/cut_format
