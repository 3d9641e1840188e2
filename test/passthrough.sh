#!/bin/sh
# A command behaves under the built wrapper, $PROGRAM, as it does without it.
set -eu
export LABEL_PACER_DIR="$PWD/bench"

# Runs a command, saves what it prints in the files out and err, and checks its exit code.
expect_exit() {
  expected_code=$1
  shift
  code=0
  "$@" > out 2> err || code=$?
  if [ "$code" != "$expected_code" ]; then
    echo "$*: expected exit code $expected_code, but got $code: $(cat err)"
    exit 1
  fi
}

expect_exit 125 "$PROGRAM" run 1 touch ran
[ ! -e ran ]
expect_exit 0 "$PROGRAM" setup --interval 1ms --burst 10

# Input of any size and kind, from a file or a pipe.
head -c 20000000 /dev/urandom > labels
expect_exit 0 "$PROGRAM" run 10 cat < labels
cmp labels out
[ ! -s err ]
cat labels | "$PROGRAM" run 10 -- cat | cmp labels -

echo '^XA^XZ' > label

# Arguments that are empty, aren't UTF-8 or look like the wrapper's own.
set -- '' 'a b' "$(printf '\377')" --help --dir -- '$HOME'
expect_exit 0 "$PROGRAM" run 1 printf '[%s]' "$@"
printf '[%s]' "$@" | cmp - out
expect_exit 0 "$PROGRAM" feed echo -- --from 2 "$@" < label
/bin/echo -- --from 2 "$@" | cmp - out

# Variables, standard error and other descriptors.
expect_exit 0 env TRAY=2 "$PROGRAM" run 1 sh -c 'echo $TRAY >&2; echo three >&3' 3> extra
[ "$(cat err extra)" = "$(printf '2\nthree')" ]
expect_exit 0 "$PROGRAM" feed sh -c 'cat >&3' 3> extra < label
cmp label extra

# The rest of what a command inherits. It gets no descriptor of the wrapper's, such as the lock's.
cat > inherited <<'END'
pwd; umask; ulimit -a; ls /proc/self/fd
grep -E '^(SigBlk|SigIgn|NoNewPrivs)' /proc/self/status
env | grep -av -e ^STET_ -e ^LABEL_PACER_JOB= -e ^_= | sort
END
for change in : 'trap "" HUP INT PIPE TERM TSTP; umask 027; ulimit -Sn 100; export ODD="$3" EMPTY='; do
  (eval "$change"; expect_exit 0 sh inherited)
  mv out direct
  (eval "$change"; expect_exit 0 "$PROGRAM" run 1 sh inherited)
  diff direct out
  (eval "$change"; expect_exit 0 "$PROGRAM" feed sh inherited < label)
  diff direct out
done

# Exit codes, and death by a signal.
expect_exit 42 "$PROGRAM" run 1 sh -c 'exit 42'
expect_exit 143 "$PROGRAM" run 1 sh -c 'kill -TERM $$'
expect_exit 127 "$PROGRAM" run 1 no-such-command
expect_exit 126 "$PROGRAM" run 1 ./labels
expect_exit 127 "$PROGRAM" feed no-such-command < label
expect_exit 126 "$PROGRAM" feed ./labels < label

# A script with no #! line.
echo 'echo "$1"; exit 3' > plain
chmod +x plain
expect_exit 3 "$PROGRAM" run 1 ./plain '$(date) *'
[ "$(cat out)" = '$(date) *' ]
expect_exit 3 "$PROGRAM" feed ./plain < label

# A program with an awkward name, which the file has to hold and status has to show safely.
name=$(printf './a) Z "\033\377')
printf '#!/bin/sh\n"$PROGRAM" status\n' > "$name"
chmod +x "$name"
expect_exit 0 "$PROGRAM" run 1 "$name"
grep -q '^running .* ./a) Z' out
[ "$(tr -cd '\033' < out | wc -c)" = 0 ]

# A command that calls the wrapper again is refused, where it would wait for itself. But it may
# print on another printer.
expect_exit 125 timeout 60 "$PROGRAM" run 1 sh -c '"$PROGRAM" run 1 touch ran; exit $?'
grep -q 'inside a job that has the printer' err
expect_exit 125 timeout 60 "$PROGRAM" run 1 "$PROGRAM" run 1 touch ran
expect_exit 125 timeout 60 "$PROGRAM" run 1 "$PROGRAM" feed touch ran < label
expect_exit 125 timeout 60 "$PROGRAM" feed "$PROGRAM" run 1 touch ran < label
[ ! -e ran ]
"$PROGRAM" --dir other setup --interval 1ms --burst 1
expect_exit 0 timeout 60 "$PROGRAM" run 1 "$PROGRAM" --dir other run 1 true

# It's still refused with a job on another printer in between, and both lines are free afterward.
# Each shell here waits for its command, so that the jobs are different processes.
echo '"$@"; exit $?' > fork
expect_exit 125 timeout 60 "$PROGRAM" run 1 sh fork \
  "$PROGRAM" --dir other run 1 sh fork "$PROGRAM" run 1 touch ran
grep -q 'inside a job that has the printer' err
[ ! -e ran ]
expect_exit 0 timeout 60 "$PROGRAM" run 1 sh fork "$PROGRAM" --dir other run 1 true

# It's refused if the variables were dropped, as by sudo, or if it's an orphan whose output the job
# is waiting for.
expect_exit 125 timeout 60 "$PROGRAM" run 1 env -i "$PROGRAM" --dir bench run 1 touch ran
expect_exit 125 timeout 60 "$PROGRAM" run 1 sh fork env -i "$PROGRAM" --dir bench run 1 touch ran
mkfifo orphaned
echo '(read _ < orphaned; "$@"; echo $?) &' > detach
echo '{ sh detach "$@"; echo > orphaned; } | cat' > orphan
expect_exit 0 timeout 60 "$PROGRAM" run 1 sh orphan \
  "$PROGRAM" --dir other run 1 sh fork "$PROGRAM" run 1 touch ran
[ "$(cat out)" = 125 ]
[ ! -e ran ]

# What a job leaves in the background may print once that job has ended.
mkfifo ended code
"$PROGRAM" run 1 sh -c '(read _ < ended; timeout 60 "$PROGRAM" run 1 true; echo $? > code) &'
echo > ended
[ "$(cat code)" = 0 ]

# A script may start one print in the background, and then become the wrapper for another. The first
# isn't inside the second's job, so it waits its turn.
mkfifo begun
cat > two_prints <<'END'
(read _ < begun; timeout 60 "$PROGRAM" run 1 true; echo $? > code) &
exec "$PROGRAM" run 1 sh -c 'echo > begun; sleep 1'
END
sh two_prints
[ "$(cat code)" = 0 ]
