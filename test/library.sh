#!/bin/sh
# Adds the library to another project as README.md says, and shares a gate between that project's
# program and the command, $PROGRAM.
set -eu
. "$(dirname "$0")/helpers.sh"

evidence=report
work=$(mktemp -d)
trap 'rm -rf "$work"' EXIT
mkdir "$work/src"
cd "$work"

# This exits with an error until the package has been given its rights.
head -n 1 "$project/package.stet" > package.stet
stet add "$project/src" team/gate > report 2>&1 || [ -d deps ] || broken 'the library can be added'
cp package.stet added

# A gate that isn't kept needs nothing but Random.
echo '  may use Random' >> package.stet
cat > src/main.stet <<'END'
import team/gate { Gate, Policy }

fn main() { _ = Gate(Policy { budget: 1, threshold: 0, cutoff: 1 }) }
END
stet check > report 2>&1 || broken "a gate that isn't kept needs no trust"

sed '/^package team/s/$/ trusted/' added > package.stet

# Even then, its caller can't reach the noisy threshold or a gate that wouldn't be saved.
rejected() {
  printf '%s\n' "import team/$2" "pub $3" 'fn main() {}' > src/main.stet
  ! stet check > report 2>&1 && grep -q "^src/main.stet:.*: error: $1:" report || broken "$1: $3"
}
rejected not-public gate 'fn use(g: gate.Gate) { _ = g.to_saved() }'
rejected not-listed gate/gate_file 'fn use() { _ = gate_file.load("g") }'

# The service's first argument says which part it plays.
cat > src/main.stet <<'END'
import io
import tasks
import team/gate { Closed, Policy }
import team/gate/kept_gate { Damaged, KeptGate }

// Makes a gate, prints one answer, and waits for the script to kill it.
fn make_and_wait() {
  made = KeptGate.create("g", Policy { budget: 1_000_000, threshold: 1000, cutoff: 3 })
  io.write_stdout("{made.ask(`Li, "Zoë"`, 1_000_000)}\n")
  _ = tasks.sleep(60s)
}

// Prints what that gate has spent, and asks it two more queries.
fn ask_again() {
  opened = KeptGate.open("g") catch Damaged { return Console.print("damaged") }
  Console.print("{opened.ledger().total} {opened.ask("bo", 1_000_000)}")
  _ = opened.ask("bo", 0) catch Closed { return Console.print("refused") }
}

// Keeps the gate open while the script, which it waits for on standard input, changes it.
fn follow_changes() {
  opened = KeptGate.open("moving")
  io.write_stdout("{opened.ask("bo", 3000)}\n")
  _ = io.read_stdin()
  Console.print("{opened.ask("bo", 3000)} {opened.set_threshold(8000)}")
}

// Has 2,000 tasks ask one gate at the same time, and prints how many got each answer.
fn ask_in_a_crowd(count: Int) {
  opened = KeptGate.open("crowded")
  answers = tasks.map_index(2000, at => "{opened.ask("u{at % 10}", count)}" catch Closed { "closed" })
  Console.print("{["below", "above", "closed"].map(given => answers.count(it => it == given))}")
}

fn main() {
  match Env.args().map(argument => argument[..]) {
    ["make"] => make_and_wait()
    ["ask"] => ask_again()
    ["follow"] => follow_changes()
    ["crowd", count] => ask_in_a_crowd(count.to_int() else panic("the count is a number"))
    else => panic("the script names a part")
  }
}
END
stet build src/main.stet --dev -o service > report 2>&1 || broken 'a service builds'

# The service is killed as soon as it has its answer.
mkfifo answers
./service make > answers &
read -r answer < answers
kill -KILL $!
wait
[ "$answer" = above ] || broken 'the service gets its answer'

"$PROGRAM" --gate g > report
grep -qx '333333  Li, "Zoë"' report || broken 'the command sees what the service spent'
log ann,1000000 cy,0 | "$PROGRAM" - --gate g > report
./service ask > report
printf '%s\n' '666666 above' refused | cmp -s - report || broken 'the service sees what the command spent'

printf x >> g
./service ask > report
grep -qx damaged report || broken 'the service can tell a damaged gate'

# A service that has a gate open follows the command's threshold, and the command follows its.
log ann,3000 cy,0 | "$PROGRAM" - --gate moving $policy > report
"$PROGRAM" --gate moving --new-threshold 5000 > report
mkfifo pause
./service follow < pause > answers &
exec 3> pause 4< answers
read -r answer <&4
[ "$answer" = below ] || broken 'the service starts with the threshold that was set last'
"$PROGRAM" --gate moving --new-threshold 1000 > report
exec 3>&-
read -r answer <&4
wait $!
[ "$answer" = 'above 1000' ] || broken 'the service follows a change without opening the gate again'
log ann,6000 | "$PROGRAM" - --gate moving --answers > report
grep -qx '   2  below   ann' report && grep -q '^Total spent: 666666 ' report \
  || broken 'the command follows the change that the service made'

# A crowd of tasks all get their turn, under the usual limit on open files.
crowd() {
  rm -f crowded
  "$PROGRAM" --gate crowded $policy > report
  (ulimit -n 1024; ./service crowd "$1" > report 2>&1) || broken 'no task in a crowd fails'
  [ "$(cat report)" = "$2" ] || broken 'each task in a crowd gets its answer'
  "$PROGRAM" --gate crowded > report
}
crowd 0 '[2000, 0, 0]'
[ "$(grep -cx ' *0  u[0-9]' report)" = 10 ] || broken 'a crowd of low counts spends nothing'
crowd 9999 '[0, 3, 1997]'
grep -q '^Total spent: 999999 ' report || broken 'a crowd shares one budget'
