#!/bin/sh
# Amends a study that an earlier version began, in all four ways.
set -eu
. "$(dirname "$0")/helpers.sh"

mkdir s
echo 'dd9e7362 00000000000000000010' > s/locks
cat > s/journal <<'END'
c714f1ad {"stamp":{"number":1,"at":"2027-01-07T09:00:01.000001Z","worker":"lab:10"},"plan":{"rule":{"one_in":2,"lower_is_better":false},"samples":[10,30],"settings":{"ant":"5","bee":"8","cow":"9"}}}
1145cc54 {"stamp":{"number":2,"at":"2027-01-07T09:00:02.000001Z","worker":"lab:11"},"event":{"started":{"trial":{"setting":"ant","level":1},"ticket":101,"evaluator":["sh","ev.sh"],"digests":[null,"ccfad860aa4054320837d85435fc050f6ff245e15a7234a004d83e3b7e55783b"],"locks":{"inode":7,"born":1799312400000000000}}}}
6cbbbc9b {"stamp":{"number":3,"at":"2027-01-07T09:00:03.000001Z","worker":"lab:11"},"event":{"ended":{"trial":{"setting":"ant","level":1},"ticket":101,"outcome":{"scored":0.5}}}}
b187aae5 {"stamp":{"number":4,"at":"2027-01-07T09:00:04.000001Z","worker":"lab:11"},"event":{"started":{"trial":{"setting":"bee","level":1},"ticket":102,"evaluator":["sh","ev.sh"],"digests":[null,"ccfad860aa4054320837d85435fc050f6ff245e15a7234a004d83e3b7e55783b"],"locks":{"inode":7,"born":1799312400000000000}}}}
a8daf3ee {"stamp":{"number":5,"at":"2027-01-07T09:00:05.000001Z","worker":"lab:11"},"event":{"ended":{"trial":{"setting":"bee","level":1},"ticket":102,"outcome":{"scored":0.8}}}}
5bc90ce7 {"stamp":{"number":6,"at":"2027-01-07T09:00:06.000001Z","worker":"lab:11"},"event":{"promoted":{"from":{"setting":"bee","level":1},"standing":{"rank":1,"among":2}}}}
09998d5d {"stamp":{"number":7,"at":"2027-01-07T09:00:07.000001Z","worker":"lab:11"},"event":{"started":{"trial":{"setting":"bee","level":2},"ticket":103,"evaluator":["sh","ev.sh"],"digests":[null,"ccfad860aa4054320837d85435fc050f6ff245e15a7234a004d83e3b7e55783b"],"locks":{"inode":7,"born":1799312400000000000}}}}
a43d25bd {"stamp":{"number":8,"at":"2027-01-07T09:00:08.000001Z","worker":"lab:11"},"event":{"ended":{"trial":{"setting":"bee","level":2},"ticket":103,"outcome":{"scored":0.8}}}}
e90853a6 {"stamp":{"number":9,"at":"2027-01-07T09:00:09.000001Z","worker":"lab:11"},"event":{"started":{"trial":{"setting":"cow","level":1},"ticket":104,"evaluator":["sh","ev.sh"],"digests":[null,"ccfad860aa4054320837d85435fc050f6ff245e15a7234a004d83e3b7e55783b"],"locks":{"inode":7,"born":1799312400000000000}}}}
fab6e1dd {"stamp":{"number":10,"at":"2027-01-07T09:00:10.000001Z","worker":"lab:11"},"event":{"ended":{"trial":{"setting":"cow","level":1},"ticket":104,"outcome":{"scored":0.9}}}}
END
cat > ev.sh <<'END'
[ "$HALVING_SETTING" != elk ] || exit 1
echo "0.$HALVING_PARAMETERS"
END

printf 'ibis 3\nbee 1\n' > clash
gives 1 '' bee add s clash

printf 'ant 5\ndog 7\nelk 1\nfox 6\ngnu 2\nhen 4\n' > more
{
  "$PROGRAM" add s more --in-order
  "$PROGRAM" extend s --samples 90
  "$PROGRAM" withdraw s bee cow elk --reason 'under review'
  "$PROGRAM" work s -- sh ev.sh
  "$PROGRAM" restore s cow ant
  "$PROGRAM" work s -- sh ev.sh
} > out 2> log
echo 'Added 5, skipped 1.' | diff - out

"$PROGRAM" board s > board
diff - board <<'END'
Higher scores are better. The best 1 in 2 of a level is promoted.

Level 3 (90 samples): 1 scored, 0 untried
RANK  SETTING  SCORE  STATUS  PARAMETERS
   1  cow        0.9          9

Level 2 (30 samples): 3 scored, 0 untried
RANK  SETTING  SCORE  STATUS                   PARAMETERS
   1  cow        0.9  promoted at rank 1 of 3  9
   2  bee        0.8  withdrawn                8
   3  dog        0.7                           7

Level 1 (10 samples): 7 scored, 0 untried
RANK  SETTING  SCORE  STATUS                              PARAMETERS
   1  cow        0.9  promoted at rank 1 of 7             9
   2  bee        0.8  promoted at rank 1 of 2, withdrawn  8
   3  dog        0.7  promoted at rank 3 of 6             7
   4  fox        0.6                                      6
   5  ant        0.5                                      5
   6  hen        0.4                                      4
   7  gnu        0.2                                      2
   -  elk          -  withdrawn                           1
END

"$PROGRAM" why s bee > why
grep -qx '  Reason: under review' why
grep -qx "It's withdrawn now." why

# Any bytes will do for a reason, and can't spoil the journal or pass for another line.
"$PROGRAM" withdraw s ant --reason "$(printf 'caf\351\nRestored by "eve"')"
"$PROGRAM" why s ant > why
[ "$(grep -c '^  Reason: caf.*Restored by "eve"$' why)" = 1 ]
