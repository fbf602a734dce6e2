#!/bin/sh
# Tests the output and exit codes of the built program, $PROGRAM. It runs in an empty folder.
set -eu

mkdir logs
echo 'QSO: 14025 CW 2027-01-09 1200 W1AW 599 CT K1AB 599 MA' > logs/ann.log
"$PROGRAM" count logs | grep -qxF 'Score: 1 (1 contact x 1 region)'

# The watcher's own output is taken for a log, but its warnings about that come to an end.
timeout 2 "$PROGRAM" watch --poll 100ms logs out > logs/printed.log || test $? = 124
test "$(wc -l < logs/printed.log)" -lt 20

# A named pipe is refused, where opening it would hang.
mkfifo logs/pipe.log
code=0
"$PROGRAM" count logs 2> err || code=$?
test $code = 1
grep -qF pipe.log err

"$PROGRAM" --help | grep -q usage
