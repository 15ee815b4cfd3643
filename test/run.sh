#!/bin/sh
# Tests the output and exit codes of the built program, $PROGRAM. It runs in an empty folder.
set -eu

# Runs a command, saves what it prints in the files out and err, and checks its exit code.
expect_exit() {
  expected_code=$1
  shift
  code=0
  "$@" > out 2> err || code=$?
  if [ "$code" != "$expected_code" ]; then
    echo "$*: expected exit code $expected_code, but got $code: $(cat err)"
    exit 1
  fi
}

expect_text() {
  grep -qF -- "$2" "$1" || { echo "expected '$2' in $1, but got: $(cat "$1")"; exit 1; }
}

# This wedge has edges of 6 m along each axis.
printf 'v 0 0 0\nv 6000000 0 0\nv 0 6000000 0\nv 0 0 6000000\nf 1 3 2\nf 1 2 4\nf 2 3 4\n' > open.obj
{ cat open.obj; echo 'f 3 1 4'; } > wedge.obj

expect_exit 0 "$PROGRAM" check wedge.obj
expect_text out 'sound hull'

expect_exit 1 "$PROGRAM" check open.obj
expect_text err 'open edge (0, 0, 0) to (0, 6000000, 0), in triangle 1'

expect_exit 2 "$PROGRAM" check missing
expect_text err 'no such file or folder'

expect_exit 0 "$PROGRAM" --help
expect_text out usage

to_full_disk() {
  "$@" > /dev/full
}

for command in 'check wedge.obj' 'table wedge.obj' 'at wedge.obj 1' 'draft wedge.obj 1' \
  --help 'table --help'; do
  expect_exit 3 to_full_disk "$PROGRAM" $command
  expect_text err 'the output is incomplete'
done

# The reader leaves after a few batches of rows. This has the exit code of the writer.
to_early_exit() {
  { "$@" && echo 0 > code || echo $? > code; } | head -n 3000
  return "$(cat code)"
}

expect_exit 3 to_early_exit "$PROGRAM" table wedge.obj --step 0.00001
expect_text out 0.029980
expect_text err 'the output is incomplete'

# The stability warning comes after the last row, even if both go to one file.
for command in 'table wedge.obj --from 1' 'at wedge.obj 1'; do
  "$PROGRAM" $command --kg 9 > both 2>&1
  tail -n 1 both > out
  expect_text out 'hull: warning: not stable upright, first at a draft of 1.000000 m'
done

errors_to_full_disk() {
  "$@" 2> /dev/full
}

# The pipe's only reader is closed before the command starts.
mkfifo pipe
errors_to_closed_pipe() {
  "$@" 3<> pipe 2> pipe 3<&-
}

errors_closed() {
  "$@" 2>&-
}

# This has a small wedge inside the first.
{
  cat wedge.obj
  printf 'v 1 1 1\nv 7 1 1\nv 1 7 1\nv 1 1 7\nf 5 7 6\nf 5 6 8\nf 6 7 8\nf 7 5 8\n'
} > nested.obj

for losing in errors_to_full_disk errors_to_closed_pipe errors_closed; do
  for command in 'table -' 'at - 1' 'draft - 1'; do
    expect_exit 3 $losing "$PROGRAM" $command --kg 999 < wedge.obj
    expect_exit 0 $losing "$PROGRAM" $command --kg -1 < wedge.obj
    expect_exit 1 $losing "$PROGRAM" $command < open.obj
    expect_exit 3 $losing "$PROGRAM" $command < nested.obj
    [ ! -s out ] || { echo "$command: a row followed a lost overlap warning"; exit 1; }
  done

  expect_exit 0 $losing "$PROGRAM" check nested.obj
  expect_exit 1 $losing "$PROGRAM" draft wedge.obj 99
  expect_exit 3 $losing "$PROGRAM" draft nested.obj 99
  expect_exit 2 $losing "$PROGRAM" check missing
  expect_exit 2 $losing "$PROGRAM" check wedge.obj --kg 1
done
