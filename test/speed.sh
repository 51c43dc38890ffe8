#!/bin/sh
# An overloaded group mustn't take much longer to replay than a healthy one, whatever overloads it.
# Each of these takes a second or two of processor time, and is stopped at fifteen.
set -eu

"$PROGRAM" generate --requests 400000 > steady
"$PROGRAM" generate --requests 400000 --rate 1000000 > rush

# A crowd that's soon over mustn't slow what follows it.
"$PROGRAM" generate --requests 100000 --rate 1000000000 --bytes 16 > crowd
head -n 300000 steady >> crowd

status=0
expect_quick() {
  (ulimit -t 15; exec "$PROGRAM" compare "$@" > report) || {
    echo "failed, or was too slow: compare $*"
    status=1
  }
}

for trace in steady rush crowd; do
  for workers in 1 64 1000000; do
    for heap in 9M 32M 512M; do
      expect_quick $trace --workers $workers --heap $heap
    done
  done
done

# A collection mustn't cost more for all that stays alive. These heaps hold thousands of slow
# requests, and go from far too small for what the workers keep alive to a little more than enough.
"$PROGRAM" generate --requests 400000 --rate 5000 --work 60s --bytes 1K > polls
for workers in 10000 40000; do
  for bytes_per_worker in 250 500 750 1000; do
    expect_quick polls --servers 2 --resident 0 --workers $workers \
      --heap $((workers * bytes_per_worker))
  done
done

exit $status
