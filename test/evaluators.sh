#!/bin/sh
# Tells evaluators apart by their files, on a real disk and under the program's real limits.
set -eu
. "$(dirname "$0")/helpers.sh"

top=$PWD
echo a > settings

fresh() {
  rm -rf study
  "$PROGRAM" init study settings --samples 1 --in-order
}

# Each of these runs a worker from the folder $1. `differs` expects it to be refused for the file $2.
accepted() (
  cd "$1"
  shift
  "$PROGRAM" work --timeout 1m "$top/study" -- "$@" 2> "$top/log" || { cat "$top/log"; exit 1; }
  if grep -v '^a at level 1: ' "$top/log"; then exit 1; fi
)

differs() (
  cd "$1"
  file=$2
  shift 2
  gives 1 '' "$file. If yours scores the same, pass --equivalent" work "$top/study" -- "$@"
)

mkdir one same other linked
printf '#!/bin/sh\necho 0.5\nexit\n' | tee one/ev > same/ev
printf '#!/bin/sh\necho 20\nexit\n' > other/ev
chmod +x one/ev same/ev other/ev
ln -s ../one/ev linked/ev

for command in ./ev 'sh ev' 'sh ././ev'; do
  fresh
  for folder in one same linked; do accepted $folder $command; done
  differs other "${command#sh }" $command
done

# A link is followed even out of the study's own folder.
fresh
ln -s ../other/ev study/ev
accepted other sh ev
accepted study sh ev

# None of these names a regular file, and the pipe mustn't be waited for.
mkfifo one/pipe
ln -s loop one/loop
for word in pipe loop . ev/below /dev/zero '' "$(printf '%05000d' 0)"; do
  fresh
  accepted one ./ev "$word"
done

# The largest file is compared to its last byte, and a larger one isn't compared.
truncate -s 99999999 one/ev same/ev
echo >> one/ev
printf x >> same/ev
fresh
accepted one ./ev
differs same ./ev ./ev

echo | tee -a one/ev >> same/ev
fresh
accepted one ./ev
accepted same ./ev

# A worker that has long known its script notices an edit that keeps the size and the date.
printf 'a\nb\nc\n' > settings
cat > one/ev <<'END'
case $HALVING_SETTING in
  a) sleep 2.1 ;;
  b) cp -p ev was; sed 's/^echo 1/echo 2/' was > ev; touch -r was ev; echo 1; exit ;;
esac
echo 1
END
fresh
differs one ev sh ev
"$PROGRAM" board study | grep -qF '2 scored, 1 untried'

# --equivalent covers a script only as it was when its worker started.
printf 'a k=1\nb k=2\nc k=3\n' > settings
printf '%s\n' "echo 'echo 900' > new" 'mv new ev.sh' 'echo 1' > ev.sh
fresh
gives 1 '' 'other contents in ev.sh' work --equivalent study -- sh ev.sh
[ "$("$PROGRAM" best study)" = "$(printf 'a\t1\t1\tk=1')" ]
