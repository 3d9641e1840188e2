#!/bin/sh
# Under the built wrapper, $PROGRAM, a command's labels count until it has ended.
set -eu

# Runs the wrapper, and checks its exit code and all that it prints.
check() {
  expected="$2exit $1"
  shift 2
  code=0
  "$PROGRAM" "$@" > out 2>&1 || code=$?
  echo "exit $code" >> out
  if [ "$(cat out)" != "$(printf "%b" "$expected")" ]; then
    echo "$*: expected $expected, but got $(cat out)"
    exit 1
  fi
}

# A script that says whether this many nanoseconds have passed since the last command ended.
paced() {
  echo "if [ \$(( \$(date +%s%N) - \$(cat ended) )) -ge $1 ]; then echo paced; else echo rushed; fi"
}

check 0 '' --dir bench setup --interval 100ms --burst 10
check 0 'sent\n' --dir bench run 10 sh -c 'sleep 1.2; echo sent; date +%s%N > ended'
check 3 'paced\n' --dir bench run 10 sh -c "$(paced 1000000000); sleep 1.2; date +%s%N > ended; exit 3"
check 0 'paced\n' --dir bench run 4 sh -c "$(paced 400000000)"

# The bench stands idle while another printer, whose file is from an earlier boot, does a job.
mkdir other
cat > other/line.json <<'END'
{"boot":"an earlier boot","bucket":{"limit":{"interval":1000,"burst":1},"empty_at":5000000},
"running":{"process":{"pid":4310,"started":480},"labels":1,"program":"lp","joined":4900000},
"waiting":[]}
END
check 0 '' --dir other run 1 sleep 1.6
check 0 '10 of 10 labels available, and one more every 100ms\nnobody is in line\n' --dir bench status

echo '^XA^FDhello^FS^XZ' | check 0 'children: []\n^XA^FDhello^FS^XZ\n' --dir bench run 1 \
  sh -c 'read -r children < /proc/$$/task/$$/children; echo "children: [$children]"; cat'
