#!/bin/sh
# Adds the package to a new program, as a user would. Its report may not list a panic, a guard or a
# loop, and README.md's example has to print what it says.
set -eu

package=$PWD
program=$(mktemp -d)
trap 'rm -rf "$program"' EXIT

stet new "$program/user" tool empty > /dev/null
cd "$program/user"
stet add "$package" local/oneswitch > "$program/report" 2>&1 || { cat "$program/report"; exit 1; }
if grep -E 'of `panic`|may not terminate|unproved guard' "$program/report"; then exit 1; fi

cd "$package"
sh test/readme.sh "$program/user"
