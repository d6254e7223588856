#!/bin/sh
# Reads and finishes a study whose last write was torn, and reads one that's damaged or has no locks.
set -eu
. "$(dirname "$0")/helpers.sh"

copy_study torn s
"$PROGRAM" why s bee > why
diff - why <<'END'
bee 2

Level 1 (10 samples)
Run by lab:11 at 2027-01-07T09:00:04.000001Z (journal line 4)
  sh ev.sh: interrupted, with no score
Run by lab:12 at 2027-01-07T09:00:06.000001Z (journal line 6)
  sh ev.sh: scored 2
Promoted by lab:12 at 2027-01-07T09:00:08.000001Z (journal line 8)
  It ranked 1 of the 2 results then recorded:
    1  bee  2  <- this one
    2  ant  4  below the cut

Level 2 (30 samples)
Not tried yet.
END

cat > ev.sh <<'END'
[ "$HALVING_PARAMETERS" != hang ] || exec sleep 8
echo "$HALVING_PARAMETERS"
END
gives 1 '' torn work --timeout 2s s -- sh ev.sh
gives 1 '' above extend s --samples 30,90
echo 'fox 1' > settings
gives 1 '' already init s settings --samples 5
"$PROGRAM" board s > board
diff - board <<'END'
Lower scores are better. The best 1 in 2 of a level is promoted.

Level 2 (30 samples): 1 scored, 0 untried
RANK  SETTING  SCORE  STATUS  PARAMETERS
   1  bee          2          2

Level 1 (10 samples): 3 scored, 0 untried
RANK  SETTING  SCORE  STATUS                                       PARAMETERS
   1  bee          2  promoted at rank 1 of 2                      2
   2  cow          2                                               2
   3  ant          4                                               4
   -  dog          -  failed: its last line isn't a finite number  nan
   -  elk          -  failed: it took too long                     hang
END

# These two don't have the torn line.
copy_study torn edited
sed -i '$d; s/"scored":4/"scored":1/' edited/journal
gives 1 '' damaged best edited

copy_study torn bare
sed -i '$d' bare/journal
rm bare/locks
gives 1 '' locks best bare
: > bare/locks
gives 0 'bee|2|10|2\nant|4|10|4\n' '' best bare
