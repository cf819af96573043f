#!/bin/sh
# Follows README.md's first program from an empty folder, and checks what each command prints.
set -eu

package=$PWD
work=$(mktemp -d)
trap 'rm -rf "$work"' EXIT

# The lines of README.md's block of code in this language.
block() { sed -n "/^\`\`\`$1\$/,/^\`\`\`\$/p" "$package/README.md" | sed '1d;$d'; }

ln -s "$package" "$work/hexgrid"
mkdir "$work/game"
cd "$work/game"

block sh | sh -e > ../setup.txt 2>&1 || { cat ../setup.txt; exit 1; }
grep -Fx 'Created an empty program in this folder.' ../setup.txt
grep -Fx 'add: passed.' ../setup.txt

block stet > src/main.stet
stet run > ../printed.txt
block text | diff - ../printed.txt
