#!/bin/sh
# Tests the output and exit codes of the built program, $PROGRAM. It runs in an empty folder.
set -eu

# Runs a command, saves what it prints in the files out and err, and checks its exit code.
expect_exit() {
  expected_code=$1
  shift
  code=0
  "$@" > out 2> err || code=$?
  if [ "$code" != "$expected_code" ]; then
    echo "$*: expected exit code $expected_code, but got $code: $(cat err)"
    exit 1
  fi
}

expect_text() {
  grep -qF -- "$2" "$1" || { echo "expected '$2' in $1, but got: $(cat "$1")"; exit 1; }
}

printf 'candidates: Ada, Ben, Cy\n4: Ada\n3: Ben\n2: Cy, Ben\n' > ballots
expect_exit 0 "$PROGRAM" count ballots
expect_text out 'Winner: Ben, with 5 of the 9 ballots'

expect_exit 2 "$PROGRAM" pack - -o ballots < ballots
expect_text err 'would replace the ballots'

# Either kind of ballots can come from a redirection or a pipe.
expect_exit 0 "$PROGRAM" pack - -o tree < ballots
cat ballots | "$PROGRAM" pack - -o /dev/stdout 2> err | cmp - tree
cat tree | "$PROGRAM" count - > out
expect_text out 'Winner: Ben, with 5 of the 9 ballots'

# A named pipe is written while it's read, which isn't a change to the ballots.
mkfifo named_pipe
{ head -n 2 ballots; sleep 0.2; tail -n +3 ballots; } > named_pipe &
expect_exit 0 "$PROGRAM" count named_pipe
expect_text out 'Winner: Ben, with 5 of the 9 ballots'

# However a list reaches `pack`, and however --out names it, it's left as it was. Any of those ways
# can still save a new tree, or replace an old one or an empty file. A refusal can come before `cat`
# has opened the named pipe, so `wait` holds that open, or `cat` would wait for a reader forever.
cp ballots list
ln -s list soft_link
ln list hard_link
for command in \
  '"$PROGRAM" pack list -o $1' \
  '"$PROGRAM" pack soft_link -o $1' \
  '"$PROGRAM" pack - -o $1 < list' \
  '"$PROGRAM" pack - -o $1 <> list' \
  '"$PROGRAM" pack /dev/stdin -o $1 < list' \
  '{ read comment; "$PROGRAM" pack - -o $1; } < list' \
  'cat list | "$PROGRAM" pack - -o $1' \
  'cat list | "$PROGRAM" pack /dev/stdin -o $1' \
  'cat list > named_pipe & "$PROGRAM" pack named_pipe -o $1; got=$?; wait <> named_pipe; exit $got'
do
  { echo '# The only copy.'; cat ballots; } | tee original > list
  for name in list ./list soft_link hard_link; do
    expect_exit 2 sh -c "$command" sh "$name"
    cmp list original
  done

  rm -f new_tree
  : > empty_file
  echo 'candidates: Zed' | "$PROGRAM" pack - -o old_tree 2> err
  for name in new_tree empty_file old_tree; do
    expect_exit 0 sh -c "$command" sh "$name"
    cmp "$name" tree
  done
done

# Nor is a file lost that isn't an input, even through a link or standard output. A device is saved
# to as usual.
for name in list soft_link hard_link '/dev/stdout 1<> list'; do
  expect_exit 2 sh -c '"$PROGRAM" pack ballots -o '"$name"
  cmp list original
done

expect_exit 0 "$PROGRAM" pack ballots -o /dev/null
expect_exit 0 "$PROGRAM" pack ballots -o /dev/stdout
cmp out tree

# A table isn't printed if its ties can't be disclosed. One with no ties needs no standard error.
printf 'candidates: Ada, Ben\nAda\nBen\n' > tied
expect_exit 3 sh -c '"$PROGRAM" count tied --tie-order Ada,Ben --csv 2> /dev/full'
cmp out /dev/null
expect_exit 0 sh -c '"$PROGRAM" count ballots --csv 2> /dev/full'
expect_text out '(result),Cy is dropped,Ben wins'
expect_exit 3 sh -c '"$PROGRAM" count ballots --csv > /dev/full'

expect_exit 2 "$PROGRAM" count missing
expect_text err 'no such file or folder'

expect_exit 0 "$PROGRAM" --help
expect_text out usage
