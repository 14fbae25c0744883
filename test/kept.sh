#!/bin/sh
# Runs the built program, $PROGRAM, on a kept gate with real processes and a real disk.
set -eu
. "$(dirname "$0")/helpers.sh"

positives() { "$PROGRAM" --gate "$1" | awk '/^Positive answers/ { print $3 }'; }

# Of twenty runs that make one gate, one succeeds. The gate is private whatever the umask is.
umask 0
for i in $(seq 20); do
  { code=0; "$PROGRAM" --gate g $policy > /dev/null 2>&1 || code=$?; echo $code > made.$i; } &
done
wait
[ "$(cat made.* | grep -cx 0) $(cat made.* | grep -cx 2)" = '1 19' ] || broken 'one run makes a gate'
[ -n "$(find g -perm 600)" ] || broken 'a new gate is private'

# Twenty runs at once share its three positive answers.
for i in $(seq 20); do
  { log "a$i,1000000" | "$PROGRAM" - --gate g --answers > asked.$i || touch failed; } &
done
wait
[ ! -e failed ] || broken 'every run gets its turn'
[ "$(cat asked.* | grep -c ' refused  a')" = 17 ] || broken 'seventeen runs are refused'
cat asked.* | awk '$2 == "above" { print 333333, $3 }' | sort > owed
"$PROGRAM" --gate g | grep ' a[0-9]' | tr -s ' ' | sort > paid
[ "$(wc -l < owed)" -eq 3 ] && cmp -s owed paid || broken 'the three who were answered have paid'
[ -n "$(find g -perm 600)" ] || broken 'a saved gate is private'

# Twenty changes at once each replace a different threshold, and leave the rest as it was.
"$PROGRAM" --gate g > unchanged
for i in $(seq 20); do
  { "$PROGRAM" --gate g --new-threshold "$i" > changed.$i || touch failed; } &
done
wait
[ ! -e failed ] || broken 'every change gets its turn'
"$PROGRAM" --gate g --new-threshold 0 > changed.last
[ "$(awk '/^Threshold/ { print $4 }' changed.* | sort -n)" = "$(seq 20; echo 1000)" ] \
  || broken 'no change is lost'
"$PROGRAM" --gate g | cmp -s - unchanged || broken 'a change spends nothing'
[ -n "$(find g -perm 600)" ] || broken 'a changed gate is private'

# Root doesn't take a gate from its steward. Only root can give one away to try that.
cp g before
if chown 1234 g 2> /dev/null; then
  code=0
  log ann,0 | "$PROGRAM" - --gate g > report 2> errors || code=$?
  [ -n "$(find g -user 1234 -perm 600)" ] && cmp -s before g || broken "a gate stays its owner's"
  [ $code = 4 ] && [ ! -s report ] && grep -q 'only its owner' errors || broken 'root is told why'
  "$PROGRAM" --gate g | cmp -s - unchanged || broken 'root can still look'
fi

# A named pipe that nothing writes to is refused at once.
mkfifo pipe
pipe_is_refused() {
  code=0
  timeout 20 "$PROGRAM" --gate pipe $1 > report 2> errors || code=$?
  [ $code = "$2" ] && [ ! -s report ] && grep -q "$3" errors || broken "a pipe gives exit $2: $1"
}
pipe_is_refused '' 4 "the gate's file is damaged, or isn't a gate"
pipe_is_refused '--new-threshold 3' 4 "the gate's file is damaged, or isn't a gate"
pipe_is_refused "$policy" 2 'it already exists'

# Runs are killed at all sorts of moments. No answer that got out is unpaid, and none is refunded.
"$PROGRAM" --gate killed --budget 1000000000 --threshold 1000 --cutoff 1000 > /dev/null
log ann,1000000 > high.csv
before=0
for i in $(seq 200); do
  timeout -s KILL "$(printf '0.%04d' "$i")" "$PROGRAM" high.csv --gate killed --answers >> seen || true
  after=$(positives killed)
  [ "$after" -ge "$before" ] && [ "$after" -le $((before + 1)) ] || broken 'a kill is all or nothing'
  [ "$after" -ge "$(grep -c above seen)" ] || broken 'every answer that was seen is paid for'
  before=$after
done 2> /dev/null

# A million queries from a thousand analysts make a file that's no larger than a thousand do.
queries() { awk -v n="$1" 'BEGIN { print "analyst,count"; for (i = 0; i < n; i++) print "a" i % 1000 "," i % 7 }'; }
queries 1000 | "$PROGRAM" - --gate long --budget 9000000 --threshold 3 --cutoff 3000000 > /dev/null
size=$(wc -c < long)
queries 1000000 | "$PROGRAM" - --gate long > report
[ "$(wc -c < long)" -eq "$size" ] || broken 'the file grows only with the analysts'
"$PROGRAM" --gate long | cmp -s - report || broken 'the report is what was saved'
