# What the scripts in this folder share. It has no #! line, so it isn't run as a test.

project=$(cd "$(dirname "$0")/.." && pwd)
policy='--budget 1000000 --threshold 1000 --cutoff 3'

# Prints a log that has these rows.
log() { printf '%s\n' analyst,count "$@"; }

# Fails the script, and says which rule was broken. If the script has set $evidence to the name of a
# file, that file is shown too.
broken() {
  echo "broken: $1"
  if [ -n "${evidence-}" ]; then cat "$evidence"; fi
  exit 1
}
