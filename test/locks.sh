#!/bin/sh
# Copies, renames and replaces a study's files on a real disk, which may use an inode again.
set -eu
. "$(dirname "$0")/helpers.sh"

cat > ev <<'END'
if [ "$HALVING_SETTING" = a ] && mkdir begun 2> /dev/null; then
  until [ -e go ]; do sleep 0.01; done
fi
echo 1
END
printf 'a\nb\n' > settings
worker=
trap '[ -z "$worker" ] || kill -KILL "$worker"' EXIT

# Leaves a worker running a's trial, until `go` exists.
begin() {
  rm -rf study begun go
  "$PROGRAM" init study settings --samples 1 --in-order
  "$PROGRAM" work study -- sh ev 2> first.log &
  worker=$!
  await '[ -e begun ]'
}

kill_worker() {
  kill -KILL "$worker"
  wait "$worker" || true
  worker=
  await '"$PROGRAM" board study | grep -q interrupted'
}

# A worker does b's trial in the study $1, and leaves a's alone.
expect_unknown() {
  exits_with 1 timeout 60 "$PROGRAM" work "$1" -- sh ev 2> log
  grep -q '^a at level 1: unknown' log
  grep -q -e --reclaim log
  "$PROGRAM" board "$1" > board
  grep -qF '1 scored, 0 untried' board
  grep -q ' a .*unknown, as locks was replaced' board
}

begin
cp -a study copy
expect_unknown copy
"$PROGRAM" work --reclaim copy -- sh ev 2> log

rm study/locks
: > study/locks
expect_unknown study
touch go
wait "$worker"
worker=
printf 'a at level 1: started\na at level 1: scored 1\n' | diff - first.log

# With no attempt running, a copy needs no option.
cp -a study finished
"$PROGRAM" work finished -- sh ev

# Nor does a renamed folder, or a locks file that's only touched.
begin
kill_worker
mv study renamed
touch renamed/locks
chmod 600 renamed/locks
"$PROGRAM" work renamed -- sh ev 2> log

# Nobody has the old file open here, so the new one often gets its inode.
begin
kill_worker
rm study/locks
: > study/locks
expect_unknown study
