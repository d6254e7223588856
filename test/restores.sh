#!/bin/sh
# Restores a study's journal under real workers, on a real disk.
set -eu
. "$(dirname "$0")/helpers.sh"

# The evaluator notes it if another is running, and doesn't end until `go` exists.
cat > ev <<'END'
exec 9> busy
flock -n 9 || : > twice
: > begun
until [ -e go ]; do sleep 0.01; done
echo 1
END
echo a > settings
workers=
trap '[ -z "$workers" ] || kill -KILL $workers 2> /dev/null || true' EXIT

# Starts a worker whose log is $1, and sets `pid`.
start() {
  "$PROGRAM" work s -- sh ev 2> "$1" &
  pid=$!
  workers="$workers $pid"
}

begin() {
  workers=
  rm -rf s begun go
  "$PROGRAM" init s settings --samples 1
  cp -a s/journal backup
  start first.log
  first=$pid
  await '[ -e begun ]'
}

for restore in 'cp backup s/journal' 'cp -a backup s/journal' 'mv backup s/journal'; do
  begin
  $restore
  start second.log
  await 'grep -q waiting second.log'
  sleep 0.6
  touch go

  exits_with 1 wait $first
  grep -q 'the journal was replaced' first.log
  wait $pid
  [ "$(grep -c waiting second.log)" = 1 ]
  [ "$(wc -l < s/journal)" = 3 ]
  [ ! -e twice ]
  rm second.log
done

begin
cp s/journal whole
mv whole s/journal
touch go
wait $first
workers=
[ "$("$PROGRAM" best s)" = "$(printf 'a\t1\t1\t')" ]

# The evaluator restores the journal itself. The warning of that lasts until a worker is let in.
printf 'a 1\nb 2\nc 3\n' > settings
cat > ev.sh <<'END'
if [ "$HALVING_SETTING" = b ] && [ ! -e backup ]; then
  head -n 3 s/journal > backup
  cp backup s/journal
fi
echo "0.$HALVING_PARAMETERS"
END

rm -rf s backup
"$PROGRAM" init s settings --samples 10 --in-order
gives 1 '' 'the journal was replaced' work s -- sh ev.sh
gives 1 '' typo withdraw s typo
gives 0 'a|0.1|10|1\n' saved best s
gives 0 '' saved work s -- sh ev.sh
gives 0 'c|0.3|10|3\nb|0.2|10|2\na|0.1|10|1\n' '' best s
