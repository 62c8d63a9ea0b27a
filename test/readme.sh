#!/bin/sh
# README.md's example has to print what README.md shows. By default it's run inside this package.
# slow/importer.sh passes the folder of a program that has added the package, to run it there.
set -eu

# Prints README.md's fenced block in this language.
block() { sed -n "/^\`\`\`$1\$/,/^\`\`\`\$/p" README.md | sed '/^```/d'; }

if [ $# -gt 0 ]; then
  block stet > "$1/src/main.stet"
  printed=$(cd "$1" && stet run src/main.stet)
else
  mkdir -p tmp
  program=$(mktemp -d tmp/readme_XXXXXX)
  trap 'rm -rf "$program"' EXIT
  block stet | sed 's|^import local/|import |' > "$program/main.stet"
  printed=$(stet run "$program/main.stet")
fi

[ -n "$printed" ] && [ "$printed" = "$(block text)" ] || { echo "the example printed: $printed"; exit 1; }
