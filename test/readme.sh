#!/bin/sh
set -e

# Runs README.md's examples, and checks that they print what it says. They import the package by
# the name that it has here, since `stet add` would take minutes.
blocks() {
  awk -v fence='```'"$1" '/^```/ { inside = ($0 == fence); next } inside' README.md
}

mkdir -p tmp/readme
trap 'rm -rf tmp/readme' EXIT
blocks stet | sed 's|import local/|import |' > tmp/readme/main.stet
blocks text > tmp/readme/expected
stet run tmp/readme/main.stet > tmp/readme/printed
diff tmp/readme/expected tmp/readme/printed
