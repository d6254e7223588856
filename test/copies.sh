#!/bin/sh
# Carries on with a study that was copied during a trial, and with one from an earlier version.
set -eu
. "$(dirname "$0")/helpers.sh"

printf 'a 1\nb 2\nc 3\n' > settings
cat > ev.sh <<'END'
if [ "$HALVING_SETTING" = b ] && [ ! -e copy ]; then cp -r s copy; fi
echo "0.$HALVING_PARAMETERS"
END
"$PROGRAM" init s settings --samples 10,30 --in-order
"$PROGRAM" work s -- sh ev.sh 2> log

gives 1 '' --reclaim work copy -- sh ev.sh
"$PROGRAM" board copy > board
diff - board <<'END'
Higher scores are better. The best 1 in 3 of a level is promoted.

Level 2 (30 samples): 0 scored, 0 untried

Level 1 (10 samples): 2 scored, 0 untried
RANK  SETTING  SCORE  STATUS                          PARAMETERS
   1  c          0.3                                  3
   2  a          0.1                                  1
   -  b            -  unknown, as locks was replaced  2
END

echo 'echo "0.$HALVING_PARAMETERS"' > ev.sh
gives 1 '' --equivalent work --reclaim copy -- sh ev.sh
"$PROGRAM" work --reclaim --equivalent copy -- sh ev.sh 2> log
cat > finished <<'END'
Higher scores are better. The best 1 in 3 of a level is promoted.

Level 2 (30 samples): 1 scored, 0 untried
RANK  SETTING  SCORE  STATUS  PARAMETERS
   1  c          0.3          3

Level 1 (10 samples): 3 scored, 0 untried
RANK  SETTING  SCORE  STATUS                   PARAMETERS
   1  c          0.3  promoted at rank 1 of 3  3
   2  b          0.2                           2
   3  a          0.1                           1
END
"$PROGRAM" board copy | diff finished -

# Its attempts name no files and no locks, so b is retried, and the script is taken to be the same.
copy_study before_digests old
"$PROGRAM" work old -- sh ev.sh 2> log
"$PROGRAM" board old | diff finished -
