#!/bin/sh
# Lists the best settings of studies that an earlier version wrote.
set -eu
. "$(dirname "$0")/helpers.sh"

# Compares what `best` prints with standard input, where a | stands for each tab.
expect_best() {
  "$PROGRAM" best "$@" > out
  tr '|' '\t' | diff - out
}

copy_study higher_is_better high
expect_best high <<'END'
hen|0.81|20000|boost=8 mix=0.5
jay|0.75|20000|boost=10
owl|0.72|20000|boost=1
elk|0.7|20000|boost=5
yak|0.4|500|boost=4
fox|0.4|500|
ant|0.4|500|boost=9
cow|0.35|500|boost=3
koi|0.3|500|boost=11
bee|0.2|500|boost=2
END

expect_best high --top 2 <<'END'
hen|0.81|20000|boost=8 mix=0.5
jay|0.75|20000|boost=10
END

"$PROGRAM" withdraw high hen yak
expect_best high --top 5 <<'END'
jay|0.75|20000|boost=10
owl|0.72|20000|boost=1
elk|0.7|20000|boost=5
fox|0.4|500|
ant|0.4|500|boost=9
END

gives 2 '' --top best high --top 0

# Lower is better here. ant failed at the second level, and dog at the first.
copy_study lower_is_better low
expect_best low --top 50 <<'END'
fox|-3.75|30|k=6
cow|-2.5|30|k=3
ant|-1.5|10|k=1
gnu|2.5|10|k=7
bee|4.25|10|k=2
elk|7.5|10|k=5
END

printf 'ant k=1\nbee k=2\n' > settings
"$PROGRAM" init new settings --samples 10
expect_best new < /dev/null

# Names and parameters come out as they went in, with their tabs, and their U+200E and U+200F.
lrm=$(printf '\342\200\216')
rlm=$(printf '\342\200\217')
tr '|' '\t' > settings <<END
mix|freshness=0.6|diversity=0.3
top$lrm k=1
ab k=2
a${lrm}b k=${rlm}3||m=4
END
"$PROGRAM" init pasted settings --samples 10 --in-order
"$PROGRAM" work pasted -- echo 0.5 2> log
expect_best pasted <<END
mix|0.5|10|freshness=0.6|diversity=0.3
top$lrm|0.5|10|k=1
ab|0.5|10|k=2
a${lrm}b|0.5|10|k=${rlm}3||m=4
END
"$PROGRAM" why pasted "$(sed -n 2p out | cut -f1)" > why
