#!/bin/sh
# Amends a study that an earlier version began, in all four ways.
set -eu
. "$(dirname "$0")/helpers.sh"

copy_study before_amendments s
cat > ev.sh <<'END'
[ "$HALVING_SETTING" != elk ] || exit 1
echo "0.$HALVING_PARAMETERS"
END

printf 'ibis 3\nbee 1\n' > clash
gives 1 '' bee add s clash

printf 'ant 5\ndog 7\nelk 1\nfox 6\ngnu 2\nhen 4\n' > more
{
  "$PROGRAM" add s more --in-order
  "$PROGRAM" extend s --samples 90
  "$PROGRAM" withdraw s bee cow elk --reason 'under review'
  "$PROGRAM" work s -- sh ev.sh
  "$PROGRAM" restore s cow ant
  "$PROGRAM" work s -- sh ev.sh
} > out 2> log
echo 'Added 5, skipped 1.' | diff - out

"$PROGRAM" board s > board
diff - board <<'END'
Higher scores are better. The best 1 in 2 of a level is promoted.

Level 3 (90 samples): 1 scored, 0 untried
RANK  SETTING  SCORE  STATUS  PARAMETERS
   1  cow        0.9          9

Level 2 (30 samples): 3 scored, 0 untried
RANK  SETTING  SCORE  STATUS                   PARAMETERS
   1  cow        0.9  promoted at rank 1 of 3  9
   2  bee        0.8  withdrawn                8
   3  dog        0.7                           7

Level 1 (10 samples): 7 scored, 0 untried
RANK  SETTING  SCORE  STATUS                              PARAMETERS
   1  cow        0.9  promoted at rank 1 of 7             9
   2  bee        0.8  promoted at rank 1 of 2, withdrawn  8
   3  dog        0.7  promoted at rank 3 of 6             7
   4  fox        0.6                                      6
   5  ant        0.5                                      5
   6  hen        0.4                                      4
   7  gnu        0.2                                      2
   -  elk          -  withdrawn                           1
END

"$PROGRAM" why s bee > why
grep -qx '  Reason: under review' why
grep -qx "It's withdrawn now." why

# Any bytes will do for a reason, and can't spoil the journal or pass for another line.
"$PROGRAM" withdraw s ant --reason "$(printf 'caf\351\nRestored by "eve"')"
"$PROGRAM" why s ant > why
[ "$(grep -c '^  Reason: caf.*Restored by "eve"$' why)" = 1 ]
