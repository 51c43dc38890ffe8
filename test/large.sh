#!/bin/sh
# Runs long traces, and the options' extremes, through the built program.
set -eu

# Prints a report's figure for a label and a column, where 1 is uncoordinated and 2 is coordinated.
figure() {
  sed -n "s/^ *$1   *//p" report | sed 's/   */|/' | cut -d '|' -f "$2" | tr -d ,
}

check() {
  test "$@" || { echo "expected $*, in:"; cat report; exit 1; }
}

# Runs a command, and stops it if it uses more than this many seconds of processor time.
within() {
  (ulimit -t "$1"; shift; exec "$@") || { echo "failed, or was too slow: $*" >&2; exit 1; }
}

check_all_accounted_for() {
  for column in 1 2; do
    check $(($(figure 'requests finished' $column) + $(figure 'requests failed' $column))) -eq "$1"
  done
}

# Taking turns spares nearly every shopper a wait, and copies less.
"$PROGRAM" generate --requests 1000000 > long
"$PROGRAM" compare long > report
check_all_accounted_for 1000000
check $(($(figure 'of which waited' 2) * 100)) -lt "$(figure 'of which waited' 1)"
check $(($(figure 'forced collections' 2) * 100)) -lt "$(figure 'planned collections' 2)"
check "$(figure 'bytes copied' 2 | sed 's/\..* GiB//')" -lt "$(figure 'bytes copied' 1 | sed 's/\..* GiB//')"

# Each request is listed exactly once, in a heap so small that some fail.
head -n 100000 long > medium
"$PROGRAM" requests medium --heap 64M > rows
grep -q out_of_memory rows
seq 100000 > lines
tail -n +2 rows | cut -d , -f 1 | cmp - lines

# The heap that size recommends gives the response time that it promised.
"$PROGRAM" size medium > report
heap=$(figure '--heap to use' 2)
promised=$(figure 'response, 99.9%' 2)
"$PROGRAM" compare medium --heap "$heap" > report
check "$(figure 'response, 99.9%' 2)" = "$promised"
check "$(figure 'requests failed' 2)" -eq 0

# Thousands of requests are stuck on each server, behind one pause after another.
"$PROGRAM" compare medium --heap 32M --workers 1000000 > report
check_all_accounted_for 100000

# With ten times as many, it should still take a second or two, and not minutes.
within 30 "$PROGRAM" compare long --heap 32M --workers 1000000 > report
check_all_accounted_for 1000000

# A million outages, of which the restarts come faster than the group can do them.
seq 0 999999 | awk '{ print $1 * 500, $1 % 8, 2000, ($1 % 1001 ? "restart" : "crash") }' > outages
within 30 "$PROGRAM" compare long --outages outages > report
check_all_accounted_for 1000000
check "$(figure 'of which lost' 2)" -gt 0

# Restarts alone fail nothing, and never leave the group short.
grep restart outages > restarts
within 30 "$PROGRAM" compare long --heap 1T --required 5 --outages restarts > report
check "$(figure 'requests failed' 2)" -eq 0
check "$(figure 'fewest servers available' 2)" -eq 5

# A restart among ten-second requests is done in about that time, and then turns resume.
awk 'NR % 200 == 0 { $2 = 10000000 } 1' long > slow
"$PROGRAM" compare slow > report
usually_waited=$(figure 'of which waited' 2)
echo 20000000 0 5000000 restart > one
"$PROGRAM" compare slow --outages one > report
check "$(figure 'restart delay, longest' 2 | sed 's/\..* ms//')" -lt 15000
check "$(figure 'of which waited' 2)" -lt $((usually_waited * 5 / 4))

# With room to spare, each of the most servers that a group can have collects once for a sale,
# whether they go one at a time or nearly all together.
for required in 1023 1; do
  within 30 "$PROGRAM" compare medium --servers 1024 --required $required --heap 1T \
    --collect-at 2000000 > report
  check_all_accounted_for 100000
  check "$(figure 'planned collections' 2)" -eq 1024
  check "$(figure 'fewest servers available' 2)" -eq $required
done

"$PROGRAM" compare medium --servers 1024 --required 500 --heap 32M > report
check_all_accounted_for 100000

"$PROGRAM" generate --requests 50000 --rate 1 --work 1h --bytes 1T > heavy
echo '100000000000000000 3600000000 1099511627776' >> heavy
"$PROGRAM" compare heavy --heap 1T --pause 1h --drain 1h > report
check_all_accounted_for 50001
"$PROGRAM" compare heavy --heap 1T --pause 1h --drain 1h --collect-at 100000000000000000 > report
check_all_accounted_for 50001

# Long polls nearly fill each heap, so every collection frees little and finds thousands alive.
"$PROGRAM" generate --requests 1000000 --rate 5000 --work 60s --bytes 16K > polls
within 30 "$PROGRAM" compare polls --workers 30000 --heap 256M > report
check "$(figure 'requests failed' 1) $(figure 'requests failed' 2)" = '172399 179238'
check "$(figure 'forced collections' 1) $(figure 'forced collections' 2)" = '477278 479752'
check "$(figure 'wait, mean' 1) $(figure 'wait, mean' 2)" = '39607422.502 ms 39692592.499 ms'
