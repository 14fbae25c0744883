#!/bin/sh
# Runs README.md's examples in order, and checks that they print what it shows.
set -eu
. "$(dirname "$0")/helpers.sh"

work=$(mktemp -d)
evidence=$work/printed
trap 'rm -rf "$work"' EXIT
mkdir "$work/gate" "$work/gate/src" "$work/gate/tmp"
cp "$project/package.stet" "$project/example.csv" "$work/gate"
cp "$project"/src/*.stet "$work/gate/src"
cd "$work/gate"

# Each fenced block becomes a file, such as 01.sh or 02.text.
mkdir "$work/blocks"
awk -v folder="$work/blocks" '
  /^```./ { file = sprintf("%s/%02d.%s", folder, ++blocks, substr($0, 4)); next }
  /^```/ { file = "" }
  file { print > file }
' "$project/README.md"

# The program is already built, so that one command is skipped.
stet() { if [ "$1" = build ]; then cp "$PROGRAM" "$3"; else command stet "$@"; fi; }

has_spent() { [ "$(stet run 2> "$evidence")" = "above, and ann has spent $1" ]; }

for block in "$work"/blocks/*; do
  case $block in
    *.sh) echo "running: $(cat "$block")"; . "$block" > "$evidence" ;;
    *.text) tail -n "$(wc -l < "$block")" "$evidence" | cmp -s - "$block" || broken "$(cat "$block")" ;;
    *.stet)
      cp "$block" src/main.stet
      if grep -q KeptGate "$block"; then
        # README.md gives these steps in words.
        sed -e '/may use Random/d' -e '/^package team/s/$/ trusted/' package.stet > edited
        mv edited package.stet
        stet needs --fix > "$evidence" 2>&1
        has_spent 333333 && has_spent 666666 || broken 'the example of a KeptGate runs'
      else
        has_spent 333333 || broken 'the example of a Gate runs'
      fi
      ;;
  esac
done
[ -f survey.gate ] || broken 'the examples were found'
