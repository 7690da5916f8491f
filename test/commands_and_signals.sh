#!/bin/sh
# Tests the built program, $PROGRAM, with real commands, locks and signals. It runs in an empty folder.
set -eu

# wait_for TEST...: waits up to twenty seconds for the test to pass.
wait_for() {
  for _ in $(seq 200); do
    if "$@"; then return; fi
    sleep 0.1
  done
  echo "still not true: $*"
  statusline status
  exit 1
}

statusline() { "$PROGRAM" --folder run "$@"; }
shows() { expected=$1; shift; test "$(statusline line "$@")" = "$expected"; }
reports() { statusline status 2> /dev/null | grep -q "$1"; }
has_lines() { test -e "$2" && test "$(wc -l < "$2")" -ge "$1"; }
is_gone() { ! grep -qs '^State:.[^Z]' "/proc/$1/status"; }

start_daemon() {
  GREETING=hello STET_X=1 OTHER=2 "$PROGRAM" --folder run serve --config config.json < config.json &
  daemon=$!
  wait_for reports city
}

# This one ignores SIGTERM, and hangs in a session of its own. It notes any copy that's still alive.
cat > stubborn.sh <<'END'
trap '' TERM
for pid in $(cat stubborn.pids 2> /dev/null); do
  if grep -qs '^State:.[^Z]' "/proc/$pid/status"; then echo "$pid" >> overlaps; fi
done
setsid sh -c 'echo $$ >> stubborn.pids; exec sleep 60'
END

cat > config.json <<'END'
{"items": [
  {"name": "city", "command": "printf '\\033[1m東京 21°C\\033[m\\n21°\\n5\\n'"},
  {"name": "note", "command": "cat note"},
  {"name": "stubborn", "command": "sh stubborn.sh", "interval": "50ms", "timeout": "500ms"},
  {"name": "context", "command": "echo $GREETING $(pwd -P) $(wc -c)"},
  {"name": "variables", "command": "echo \"${STET_X-none} ${OTHER-none}\""},
  {"name": "tidy", "command": "trap 'touch tidied; exit' TERM; sleep 60 & wait", "timeout": "2s"},
  {"name": "flood", "command": "yes"},
  {"name": "forks", "command": "sleep 60 & echo $! > forks.pid; echo forked"},
  {"name": "slow", "command": "echo $$ >> slow.pids; exec sleep 60", "timeout": "1m"},
  {"name": "holder", "command": "sleep 60 & echo $! $PPID > holder.pids; wait", "timeout": "1m"}
]}
END

echo first > note
trap 'kill -CONT $daemon 2> /dev/null; kill $daemon 2> /dev/null || true' EXIT
start_daemon
test "$(stat -c %a run)" = 700

echo "Lines fit, and pokes are served."
wait_for shows '東京 21°C | first' 17 city note
shows '21° | first' 16 city note
shows '東京 21°C' 9 city note
echo second > note
statusline poke note
wait_for shows second 80 note
rm note
statusline poke note
wait_for shows 'second?' 80 note
test ! -e stubborn.pids  # Nobody has viewed it.

echo "A hung command is killed whole before it runs again, and the client never waits for it."
statusline line 80 stubborn slow > /dev/null
wait_for has_lines 3 stubborn.pids
test ! -e overlaps
shows '21°' 3 slow city stubborn
reports 'slow: running'

echo "A command gets the daemon's environment and folder, but not its input or Stet's variables."
wait_for shows "hello $(pwd -P) 0" 9999 context
wait_for shows 'none 2' 80 variables

echo "A command that times out has a chance to clean up."
statusline line 80 tidy > /dev/null
wait_for reports 'tidy: .*timed out'
test -e tidied

echo "A flood of output and a process that's left behind are both stopped."
wait_for shows 'flood? | forked' 80 flood forks
wait_for reports 'flood: .*printed more than'
is_gone "$(cat forks.pid)"

echo "A client gives up on a frozen daemon."
kill -STOP $daemon
code=0
statusline line 80 2> /dev/null || code=$?
kill -CONT $daemon
test $code = 1

echo "A run that outlives its daemon keeps the next daemon from starting another."
statusline line 80 holder > /dev/null
wait_for test -s holder.pids
read -r orphan watcher < holder.pids
# The daemon and the process that watches the run would each kill it, if they had the chance.
kill -STOP $daemon
kill -KILL "$watcher" $daemon
wait $daemon || true
wait_for is_gone "$(cat slow.pids)"
rm holder.pids
start_daemon
statusline line 80 holder > /dev/null
wait_for reports 'holder: .*an earlier run is still alive'
test ! -e holder.pids
kill -KILL "$orphan"
wait_for test -s holder.pids

echo "SIGTERM stops the commands too."
statusline line 80 slow > /dev/null
wait_for has_lines 2 slow.pids
kill -TERM $daemon
code=0
wait $daemon || code=$?
trap - EXIT
test $code = 143
is_gone "$(tail -n 1 slow.pids)"
test ! -e overlaps
