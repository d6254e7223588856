#!/bin/sh
# A log that's piped into `head` stops its worker once it's closed, and fails no trial.
set -eu
. "$(dirname "$0")/helpers.sh"

seq 50 > fifty
"$PROGRAM" init piped fifty --samples 1
{
  exits_with 1 "$PROGRAM" work piped -- sh -c 'echo loading >&2; echo 1' 2>&1 && : > stopped
} | head -3 > /dev/null
[ "$(grep -c '"failed"' piped/journal)" = 0 ]
[ -e stopped ]
