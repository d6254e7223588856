# What the shell scripts share. It has no #! line, so it isn't run as a test.

# exits_with CODE COMMAND...
exits_with() {
  expected=$1 status=0
  shift
  "$@" || status=$?
  [ $status = "$expected" ]
}

# gives CODE OUTPUT MESSAGE ARGUMENT...
# Runs the program, which has to exit with CODE and print OUTPUT, where a | stands for each tab. Its
# log has to contain MESSAGE, or be empty if that is. It leaves the files `out` and `log`.
gives() {
  code=$1 output=$2 message=$3
  shift 3
  exits_with "$code" "$PROGRAM" "$@" > out 2> log
  printf "$output" | tr '|' '\t' | diff - out
  if [ -n "$message" ]; then grep -qF -e "$message" log; else [ ! -s log ]; fi
}

# Waits up to a minute for the shell command $1 to succeed.
await() { timeout 60 sh -c "until $1; do sleep 0.01; done"; }

# Copies the study $1 from test/studies to the new folder $2. Those have the very bytes that earlier
# versions wrote, so don't edit them or make them again.
studies=$(cd "$(dirname "$0")/studies" && pwd)
copy_study() { cp -r --no-preserve=mode "$studies/$1" "$2"; }
