#!/bin/sh
# Checks what a real evaluator is given for each trial, and how its run is judged.
set -eu

printf 'a 1\nb 4\nc 3\nd 2\n' > settings
"$PROGRAM" init study settings --samples 10,20,40 --one-in 2 --in-order

cat > evaluate <<'EOF'
#!/bin/sh
echo "$1 $HALVING_SETTING $HALVING_LEVEL $HALVING_SAMPLES" >> runs
echo "some progress"
echo "$HALVING_PARAMETERS.5"
EOF
chmod +x evaluate

"$PROGRAM" work --timeout 1m study -- ./evaluate --quick
diff - runs <<'EOF'
--quick a 1 10
--quick b 1 10
--quick b 2 20
--quick c 1 10
--quick d 1 10
--quick c 2 20
--quick b 3 40
EOF

# Prints the outcome that a worker reports for one trial, whose evaluator is the given script.
outcome() {
  rm -rf single
  echo a > one
  "$PROGRAM" init single one --samples 1
  "$PROGRAM" work single -- sh -c "$1" 2>&1 | sed -n '/: started$/d; s/^a at level 1: //p'
}

# The score is the last line of all the output, however much there is.
[ "$(outcome 'seq 300000')" = "scored 300000" ]

# The evaluator holds the trial's lock too, so the trial can't be retried while it lives.
count_locks='[ /dev/fd/3 -ef single/locks ] && grep -c "^lock:.*WRITE" /proc/self/fdinfo/3'
[ "$(outcome "$count_locks")" = "scored 1" ]

# A process that it leaves running is killed, and the run gives no score.
leave_one='sleep 20 & echo $! > stray; echo 1'
[ "$(outcome "$leave_one")" = "failed, with no score: it left a process running" ]
if kill -0 "$(cat stray)" 2> /dev/null; then exit 1; fi
