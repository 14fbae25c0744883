#!/bin/sh
# Some rules hold because the code that would break them doesn't compile. No other test would notice
# if it began to, so this adds each misuse to a copy of the source, and expects the compiler's error.
set -eu
. "$(dirname "$0")/helpers.sh"

evidence=report
work=$(mktemp -d)
trap 'rm -rf "$work"' EXIT
mkdir "$work/src"
cp "$project/package.stet" "$work"
cp "$project"/src/*.stet "$work/src"
cd "$work"

# Checks a new program that has the function $1. The limits in package.stet only bind a program.
compiles() {
  printf '%s\n' 'import ./gate { Gate }' 'import ./threshold { NoisyThreshold }' \
    'import ./gate_file' "pub $1" 'fn main() {}' > src/caller.stet
  stet check src/caller.stet > report 2>&1
}

# Expects the function $2 to be rejected with the error $1.
rejected() {
  ! compiles "$2" && grep -q "^src/caller.stet:4:[0-9]*: error: $1:" report \
    || broken "the error is $1 for: $2"
}

# Proper use compiles, so each error below comes from its misuse.
compiles 'fn use(g: Gate, n: NoisyThreshold) -> Text { "{g.positives} {n.share}" }' \
  || broken 'proper use compiles'

# A caller can't spend a budget twice, or change what has been spent.
rejected unmet-trait 'fn use(g: Gate) -> Gate { copy g }'
rejected private-field 'fn use(edit g: Gate) { g.positives = 0 }'
rejected private-field 'fn use(edit g: Gate) { g.policy.cutoff = 9 }'
rejected private-field 'fn use(edit g: Gate) { g.ledger.charge("ann", 1) }'
rejected private-field 'fn use(edit g: Gate) { g.policy.threshold = 9 }'

# Nor can it read, print or compare the noisy threshold.
rejected private-field 'fn use(g: Gate) -> Int { g.noisy.share }'
rejected not-printable 'fn use(g: Gate) -> Text { "{g}" }'
rejected not-public 'fn use(n: NoisyThreshold) -> i128 { n.unsealed() }'
rejected private-field 'fn use(n: NoisyThreshold) { _ = n.noise }'
rejected not-printable 'fn use(n: NoisyThreshold) -> Text { "{n}" }'
rejected not-comparable 'fn use(a: NoisyThreshold, b: NoisyThreshold) -> Bool { a == b }'

# What saves and restores a gate would allow both, so it's closed to callers.
rejected over-limits 'fn use(n: NoisyThreshold) -> i128 { n.to_saved() }'
rejected over-limits 'fn use() -> NoisyThreshold { threshold.restore(0, 0, 1) }'
rejected over-limits 'fn use(g: Gate) -> i128 { g.to_saved().noisy_threshold }'
rejected over-limits 'fn use(s: gate.SavedGate) -> Gate { Gate.restore(s) }'
rejected over-limits 'fn use() -> Gate { gate_file.load("g") }'
rejected not-public 'fn use(g: Gate) -> List<u8> { gate_file.encode(g, 0) }'
rejected not-public 'fn use(contents: [u8]) -> Gate { gate_file.decode(contents) }'
