#!/bin/sh
# An overloaded group mustn't take much longer to replay than a healthy one, whatever overloads it.
# Each of these takes a second or two of processor time, and is stopped at fifteen.
set -eu

"$PROGRAM" generate --requests 400000 > steady
"$PROGRAM" generate --requests 400000 --rate 1000000 > rush

# A crowd that's soon over mustn't slow what follows it.
"$PROGRAM" generate --requests 100000 --rate 1000000000 --bytes 16 > crowd
head -n 300000 steady >> crowd

status=0
for trace in steady rush crowd; do
  for workers in 1 64 1000000; do
    for heap in 9M 32M 512M; do
      options="$trace --workers $workers --heap $heap"
      (ulimit -t 15; exec "$PROGRAM" compare $options > report) || {
        echo "failed, or was too slow: compare $options"
        status=1
      }
    done
  done
done

exit $status
