#!/bin/sh
# Tests the output and exit codes of the built program, $PROGRAM. It runs in an empty folder.
set -eu

# Runs a command, saves what it prints in the files out and err, and checks its exit code.
expect_exit() {
  expected_code=$1
  shift
  code=0
  "$@" > out 2> err || code=$?
  if [ "$code" != "$expected_code" ]; then
    echo "$*: expected exit code $expected_code, but got $code: $(cat err)"
    exit 1
  fi
}

expect_text() {
  grep -qF -- "$2" "$1" || { echo "expected '$2' in $1, but got: $(cat "$1")"; exit 1; }
}

echo '<testsuite name="s"><testcase name="a"/></testsuite>' > pass.xml
echo '<testsuite name="s"><testcase name="a"><failure/></testcase></testsuite>' > fail.xml

expect_exit 1 "$PROGRAM" pass.xml fail.xml
expect_text out 'Your build has 1 new failure'

expect_exit 0 "$PROGRAM" fail.xml pass.xml
expect_text out 'FIXED (1)'

expect_exit 2 "$PROGRAM" pass.xml missing
expect_text err 'no such file or folder'

mkdir reports shard
cp pass.xml reports
cp fail.xml shard
ln -s pass.xml reports/latest.xml
expect_exit 0 "$PROGRAM" pass.xml reports
ln -s ../shard reports/shard
expect_exit 2 "$PROGRAM" pass.xml reports
expect_text err 'reports/shard: this link leads out of the folder'

ln -s shard/fail.xml linked.xml
expect_exit 2 "$PROGRAM" linked.xml shard
expect_text err 'linked.xml is inside shard'
expect_exit 1 sh -c 'cat pass.xml | "$PROGRAM" /dev/stdin shard'

echo '<testsuite name="s"><testcase name="a"><error>at f (a.js:1:1)</error></testcase></testsuite>' > traced.xml
printf '%s\n' '--- /dev/null' '+++ b/a.js' '@@ -0,0 +1 @@' '+f()' > change.diff
expect_exit 1 sh -c 'cat change.diff | "$PROGRAM" pass.xml traced.xml --diff -'
expect_text out 'At a.js:1, a line you changed'

expect_exit 3 sh -c '"$PROGRAM" pass.xml pass.xml > /dev/full'
expect_text err 'output was lost'

expect_exit 0 "$PROGRAM" --help
expect_text out usage
