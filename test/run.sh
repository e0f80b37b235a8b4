#!/bin/sh
# Tests the built program, $PROGRAM, with real processes, locks and signals. It runs in an empty folder.
set -e

# wait_for TEST...: waits up to 30 seconds for the test to pass.
wait_for() {
  for _ in $(seq 300); do
    if "$@" 2> /dev/null; then return; fi
    sleep 0.1
  done
  echo "still not true: $*"
  "$PROGRAM" report
  exit 1
}

says() { "$PROGRAM" report "$1" | grep -E -- "$2" > /dev/null; }
is_gone() { ! grep -qs '^State:.[^Z]' "/proc/$1/status"; }

cat > fetch <<'END'
#!/bin/sh
case $1 in
  http://news/) date +%s%N ;;
  http://about/) echo hello; echo "Visitors: $(date +%s%N)" ;;
  http://down/) echo hello; echo 'error 503' >&2; exit 22 ;;
  http://hangs/) echo hello; sleep 60 ;;
  http://litters/) echo hello; setsid sleep 60 > /dev/null 2>&1 & ;;
  http://slow/) setsid sleep 60 & echo $! > helper; wait ;;
  http://tidy/) trap 'sleep 1; echo done > tidied; exit 0' TERM; echo hello; echo $$ > tidying; sleep 60 & wait ;;
  http://stray/1) echo $PPID > tracker; setsid sleep 60 > /dev/null 2>&1 & echo $! > stray; wait ;;
  *) echo "$1" >> others; echo hello ;;
esac
END
chmod +x fetch

start() {
  "$PROGRAM" serve --state state --capture ./fetch --budget 1000 --jobs 8 --pause 0s \
    --shortest 1s --longest 1s --timeout "$1" 2>> log &
  daemon=$!
  wait_for "$PROGRAM" overdue > /dev/null
}

trap 'kill $daemon $(cat stray 2> /dev/null) 2> /dev/null || true' EXIT
start 8s

# Changes are found, and boilerplate and failures aren't mistaken for anything.
"$PROGRAM" add http://news http://about http://down http://hangs http://litters --ignore 'Visitors: *'
wait_for says http://news 'changed in ([0-9]+) of \1 comparisons'
wait_for says http://about 'changed in 0 of [0-9]+ comparisons'
wait_for says http://down 'exit code 22: error 503'
wait_for says http://hangs 'timed out'
wait_for says http://litters 'left a process running'
for page in http://down/ http://hangs/ http://litters/; do
  says $page 'captured  not yet'
  "$PROGRAM" overdue | grep -F $page
done
"$PROGRAM" remove http://news http://about http://down http://hangs http://litters

# No shell reads a URL.
"$PROGRAM" add 'http://odd/$(true);a&b'
wait_for grep -qxF 'http://odd/$(true);a&b' others
"$PROGRAM" remove 'http://odd/$(true);a&b'

if "$PROGRAM" --socket other.sock serve --state state --capture ./fetch --budget 1; then exit 1; fi

# However the daemon ends, all the processes of its captures end too.
"$PROGRAM" add http://slow
for signal in TERM KILL; do
  wait_for test -s helper
  helper=$(cat helper)
  kill -$signal $daemon
  status=0
  wait $daemon || status=$?
  if [ $signal = TERM ]; then test $status = 0; fi
  wait_for is_gone "$helper"
  rm helper
  start 1m
  wait_for says http://slow 'the daemon was stopped'
done

# A capture that a shutdown cuts off has time to tidy up, and has failed even if it exits with 0.
"$PROGRAM" add http://tidy
wait_for test -s tidying
kill $daemon
wait $daemon
test -s tidied
start 1m
wait_for says http://tidy 'the daemon was stopped'
"$PROGRAM" remove http://tidy

# If the process that tracks a capture is killed, a helper gets away. Its site stays busy until it
# has gone, even across a restart, and other sites carry on.
"$PROGRAM" add http://stray/1 http://stray/2
wait_for test -s stray
kill -KILL "$(cat tracker)"
sleep 2
says http://stray/2 'its site has a capture running'
"$PROGRAM" remove http://stray/1
kill -KILL $daemon
wait $daemon || true
start 1m
"$PROGRAM" add http://stray.unrelated
wait_for grep -q unrelated others
sleep 2
if grep stray/ others; then exit 1; fi
kill "$(cat stray)"
rm stray
wait_for grep -q stray/2 others
