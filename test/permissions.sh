#!/bin/sh
# Whoever may write to the folder may write to the study, whatever its creator's umask.
set -eu

echo a > settings
mkdir -m 770 study
(umask 077 && "$PROGRAM" init study settings --samples 10)
[ "$(stat -c %a study/* | sort -u)" = 660 ]
"$PROGRAM" work study -- echo 1
