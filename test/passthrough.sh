#!/bin/sh
# A command behaves under the built wrapper, $PROGRAM, as it does without it.
set -eu
export LABEL_PACER_DIR="$PWD/bench"

# Runs a command, saves what it prints in the files out and err, and checks its exit code.
expect_exit() {
  expected_code=$1
  shift
  code=0
  "$@" > out 2> err || code=$?
  if [ "$code" != "$expected_code" ]; then
    echo "$*: expected exit code $expected_code, but got $code: $(cat err)"
    exit 1
  fi
}

expect_exit 125 "$PROGRAM" run 1 touch ran
[ ! -e ran ]
expect_exit 0 "$PROGRAM" setup --interval 1ms --burst 10

# Input of any size and kind, from a file or a pipe.
head -c 20000000 /dev/urandom > labels
expect_exit 0 "$PROGRAM" run 10 cat < labels
cmp labels out
[ ! -s err ]
cat labels | "$PROGRAM" run 10 -- cat | cmp labels -

echo '^XA^XZ' > label

# Arguments that are empty, aren't UTF-8 or look like the wrapper's own.
set -- '' 'a b' "$(printf '\377')" --help --dir -- '$HOME'
expect_exit 0 "$PROGRAM" run 1 printf '[%s]' "$@"
printf '[%s]' "$@" | cmp - out
expect_exit 0 "$PROGRAM" feed echo -- --from 2 "$@" < label
/bin/echo -- --from 2 "$@" | cmp - out

# Variables, standard error and other descriptors.
expect_exit 0 env TRAY=2 "$PROGRAM" run 1 sh -c 'echo $TRAY >&2; echo three >&3' 3> extra
[ "$(cat err extra)" = "$(printf '2\nthree')" ]
expect_exit 0 "$PROGRAM" feed sh -c 'cat >&3' 3> extra < label
cmp label extra

# The rest of what a command inherits. It gets no descriptor of the wrapper's, such as the lock's.
cat > inherited <<'END'
pwd; umask; ulimit -a; ls /proc/self/fd
grep -E '^(SigBlk|SigIgn|NoNewPrivs)' /proc/self/status
env | grep -av -e ^STET_ -e ^LABEL_PACER_JOB= -e ^_= | sort
END
for change in : 'trap "" HUP INT PIPE TERM TSTP; umask 027; ulimit -Sn 100; export ODD="$3" EMPTY='; do
  (eval "$change"; expect_exit 0 sh inherited)
  mv out direct
  (eval "$change"; expect_exit 0 "$PROGRAM" run 1 sh inherited)
  diff direct out
  (eval "$change"; expect_exit 0 "$PROGRAM" feed sh inherited < label)
  diff direct out
done

# Exit codes, and death by a signal.
expect_exit 42 "$PROGRAM" run 1 sh -c 'exit 42'
expect_exit 143 "$PROGRAM" run 1 sh -c 'kill -TERM $$'
expect_exit 127 "$PROGRAM" run 1 no-such-command
expect_exit 126 "$PROGRAM" run 1 ./labels
expect_exit 127 "$PROGRAM" feed no-such-command < label
expect_exit 126 "$PROGRAM" feed ./labels < label

# A script with no #! line.
echo 'echo "$1"; exit 3' > plain
chmod +x plain
expect_exit 3 "$PROGRAM" run 1 ./plain '$(date) *'
[ "$(cat out)" = '$(date) *' ]
expect_exit 3 "$PROGRAM" feed ./plain < label

# A program with an awkward name, which the file has to hold and status has to show safely.
name=$(printf './a) Z "\033\377')
printf '#!/bin/sh\n"$PROGRAM" status\n' > "$name"
chmod +x "$name"
expect_exit 0 "$PROGRAM" run 1 "$name"
grep -q '^running .* ./a) Z' out
[ "$(tr -cd '\033' < out | wc -c)" = 0 ]
