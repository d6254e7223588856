#!/bin/sh
# Eight workers finish a study of 2,000 settings, which is several times what the spec speaks of.
set -eu

seq 2000 | awk '{ print "s" $1, $1 * 7919 % 2000 }' > settings
"$PROGRAM" init study settings --samples 1,3,9,27,81

workers=
for _ in 1 2 3 4 5 6 7 8; do
  "$PROGRAM" work study -- sh -c 'echo "$HALVING_PARAMETERS"' 2> /dev/null &
  workers="$workers $!"
done
for worker in $workers; do wait "$worker"; done

best=$(awk '$2 == 1999 { print $1 }' settings)
"$PROGRAM" board study > board
grep -qF 'Level 1 (1 sample): 2000 scored, 0 untried' board
sed -n 5p board | grep -q "^ *1  $best "
[ "$("$PROGRAM" why study "$best" | grep -c '^Promoted by')" = 4 ]
"$PROGRAM" best study --top 5000 > list
[ "$(head -1 list)" = "$(printf '%s\t1999\t81\t1999' "$best")" ]
[ "$(cut -f1 list | sort)" = "$(cut -d' ' -f1 settings | sort)" ]
sort -c -k3,3nr -k2,2nr list

# The finished study grows tenfold, and all but one of the new settings are withdrawn at once.
seq 20000 | awk '$1 > 2000 { print "s" $1, $1 }' >> settings
[ "$("$PROGRAM" add study settings)" = 'Added 18000, skipped 2000.' ]
"$PROGRAM" extend study --samples 243
"$PROGRAM" withdraw study $(seq -f 's%g' 2001 20000)
"$PROGRAM" restore study s20000
"$PROGRAM" work study -- sh -c 'echo "$HALVING_PARAMETERS"' 2> /dev/null
"$PROGRAM" board study > board
grep -qF 'Level 1 (1 sample): 2001 scored, 0 untried' board
[ "$(grep -c withdrawn board)" = 17999 ]
[ "$("$PROGRAM" why study s20000 | grep -c '^Promoted by')" = 5 ]
