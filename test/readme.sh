#!/bin/sh
# README.md's example has to print what it says. slow/importer.sh runs it from another project.
set -eu

mkdir -p tmp
program=$(mktemp -d tmp/readme_XXXXXX)
trap 'rm -rf "$program"' EXIT

sed -n '/^```stet$/,/^```$/p' README.md | sed '/^```/d; s|^import local/|import |' > "$program/main.stet"
printed=$(stet run "$program/main.stet")
expected='[wait, up, down]
true'
[ "$printed" = "$expected" ] || { echo "the example printed: $printed"; exit 1; }
