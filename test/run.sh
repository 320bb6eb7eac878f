#!/bin/sh
# Tests the output and exit codes of the built program, $PROGRAM. It runs in an empty folder.
set -eu

examples=$(dirname "$0")/../examples

# Runs a command, saves what it prints in the files out and err, and checks its exit code.
expect_exit() {
  expected_code=$1
  shift
  code=0
  "$@" > out 2> err || code=$?
  if [ "$code" != "$expected_code" ]; then
    echo "$*: expected exit code $expected_code, but got $code: $(cat err)"
    exit 1
  fi
}

expect_text() {
  grep -qF -- "$2" "$1" || { echo "expected '$2' in $1, but got: $(cat "$1")"; exit 1; }
}

# Each example's file is what its script writes.
python3 -B "$examples/confirm.py" | cmp - "$examples/confirm.axs"
python3 -B "$examples/sign_in.py" > in
cmp in "$examples/sign_in.axs"

expect_exit 1 "$PROGRAM" check in
expect_text out 'moment 4: fault: #10 button has no name'
expect_text out '2 faults and 1 rejected batch in 7 moments'

expect_exit 0 "$PROGRAM" save in --out saved
expect_text err 'saved moment 4'
if grep -q hunter2 saved; then echo 'the password was saved'; exit 1; fi

# A snapshot can go down a pipe.
"$PROGRAM" save in --out /dev/stdout 2> err | cmp - saved

# The capture isn't saved over, even by way of a link.
ln -s in link
expect_exit 2 "$PROGRAM" save in --out link
cmp in "$examples/sign_in.axs"

# Nor if it's piped in, when save can't tell which file it came from.
expect_exit 2 sh -c 'cat in | "$PROGRAM" save /dev/stdin --out in'
expect_text err "axsnap: --out holds a capture, so it wasn't replaced"
cmp in "$examples/sign_in.axs"

# Nor is another capture, by way of a link or of standard output.
expect_exit 2 "$PROGRAM" save saved --out link
expect_text err 'holds a capture'
expect_exit 2 sh -c '"$PROGRAM" save saved --out /dev/stdout >> in'
expect_text err 'holds a capture'
cmp in "$examples/sign_in.axs"

# A link to a snapshot is followed, and so is one to nothing.
ln -s target to_target
for moment in 0 4; do expect_exit 0 "$PROGRAM" save in --out to_target --at $moment; done
cmp target saved

# Pipes and devices are written to, and never read.
mkfifo pipe
timeout 60 cat pipe > piped &
expect_exit 0 timeout 60 "$PROGRAM" save in --out pipe
wait
cmp piped saved
expect_exit 0 "$PROGRAM" save in --out /dev/null

# So is a file that the shell opened, even though that's only for writing.
expect_exit 0 "$PROGRAM" save in --out /dev/stdout
cmp out saved
expect_exit 0 "$PROGRAM" save in --out /dev/fd/3 3> opened
cmp opened saved
echo notes > log
"$PROGRAM" save in --out /dev/stdout 2> err >> log
echo notes | cat - saved | cmp - log

# A report that's lost isn't mistaken for one that found faults.
if [ -w /dev/full ]; then expect_exit 3 sh -c '"$PROGRAM" check in > /dev/full'; fi

expect_exit 2 "$PROGRAM" tree missing
expect_text err 'no such file or folder'

expect_exit 0 "$PROGRAM" --help
expect_text out usage
