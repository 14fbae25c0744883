#!/bin/sh
# Changes a gate's files behind the back of the built program, $PROGRAM, while it answers a long log.
set -eu
. "$(dirname "$0")/helpers.sh"

evidence=errors
has_total() { "$PROGRAM" --gate "$1" | grep -q "^Total spent: $2 "; }
{ log; yes cy,0 | head -n 5000000; yes ann,9999 | head -n 3; } > long.csv

# Runs the long log on a new g in the new folder $1, and the command $2 in the middle of it.
meddle() {
  mkdir "$top/$1" "$top/$1/safe"
  cd "$top/$1"
  "$PROGRAM" --gate g $policy > /dev/null
  cp g before
  "$PROGRAM" ../long.csv --gate g > report 2> errors &
  until ls -A | grep -q saving; do kill -0 $! || broken 'the run makes its hidden file'; done
  sleep 0.05
  kill -STOP $!
  eval "$2"
  kill -CONT $!
  code=0
  wait $! || code=$?
}
top=$PWD

meddle linked 'mv g safe/g; ln -s safe/g g'
[ -L g ] || broken 'the link stays'
[ $code = 4 ] && [ ! -s report ] && cmp -s before safe/g || broken 'a moved gate is left as it was'
log ann,9999 ann,9999 ann,9999 | "$PROGRAM" - --gate safe/g --answers > report
[ "$(grep -c above report)" = 3 ] && has_total g 999999 && has_total safe/g 999999 \
  || broken 'there is one gate'

meddle moved 'mv g safe/g'
[ $code = 2 ] && [ ! -s report ] || broken 'a gate that has gone is missing'
[ ! -e g ] && cmp -s before safe/g || broken 'a gate that has gone is not made again'

meddle tidied 'rm .g.*saving~'
[ $code = 4 ] && [ ! -s report ] && cmp -s before g || broken 'a run without its hidden file fails'
grep -q "can't be read or saved" errors && ! grep -q 'no such file' errors \
  || broken "a gate that's there isn't called missing"
log ann,9999 | "$PROGRAM" - --gate g --answers | grep -q above && has_total g 333333 \
  || broken 'the next run works'
