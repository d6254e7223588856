#!/bin/sh
# Tries the built program, $PROGRAM, in an empty folder.
set -eu

printf 'a 1\nb 4\nc 3\nd 2\n' > settings

# Whoever may write to the folder may write to the study, whatever its creator's umask.
mkdir -m 770 study
(umask 077 && "$PROGRAM" init study settings --samples 10,20,40 --one-in 2)
[ "$(stat -c %a study/* | sort -u)" = 660 ]
