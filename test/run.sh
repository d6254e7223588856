#!/bin/sh
# Tries the built program, $PROGRAM, in an empty folder.
set -eu

printf 'a 1\nb 4\nc 3\nd 2\n' > settings

# Whoever may write to the folder may write to the study, whatever its creator's umask.
mkdir -m 770 study
(umask 077 && "$PROGRAM" init study settings --samples 10,20,40 --one-in 2 --in-order)
[ "$(stat -c %a study/* | sort -u)" = 660 ]

cat > evaluate <<'EOF'
#!/bin/sh
echo "$1 $HALVING_SETTING $HALVING_LEVEL $HALVING_SAMPLES" >> runs
echo "some progress"
echo "$HALVING_PARAMETERS.5"
EOF
chmod +x evaluate

"$PROGRAM" work --timeout 1m study -- ./evaluate --quick
diff - runs <<'EOF'
--quick a 1 10
--quick b 1 10
--quick b 2 20
--quick c 1 10
--quick d 1 10
--quick c 2 20
--quick b 3 40
EOF
