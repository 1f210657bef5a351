#!/bin/sh
# Tests the output and exit codes of the built program, $PROGRAM. It runs in an empty folder.
set -eu

# Runs a command, saves what it prints in the files out and err, and checks its exit code.
expect_exit() {
  expected_code=$1
  shift
  code=0
  "$@" > out 2> err || code=$?
  if [ "$code" != "$expected_code" ]; then
    echo "$*: expected exit code $expected_code, but got $code: $(cat err)"
    exit 1
  fi
}

expect_text() {
  grep -qF -- "$2" "$1" || { echo "expected '$2' in $1, but got: $(cat "$1")"; exit 1; }
}

cat > game.csv <<'LOG'
period,clock,team,event,player,detail
1,12:00,,start,,
1,11:00,Owls,made,Ann,2
1,0:00,Owls,final,,2
1,0:00,Elks,final,,0
LOG
expect_exit 1 "$PROGRAM" game.csv
expect_text out 'Owls 2, Elks 0'
expect_text out 'line 2: Elks: the log shows none of the five who opened period 1'

expect_exit 2 "$PROGRAM" missing
expect_text err 'no such file or folder'

# A report that's lost mustn't pass for one that was printed.
expect_exit 3 sh -c '"$PROGRAM" game.csv > /dev/full'
expect_text err 'the output is incomplete'

# The same goes for a pipe whose reader has gone. Descriptor 3 is the reader, which is closed again.
mkfifo pipe
expect_exit 3 sh -c '"$PROGRAM" game.csv 3<> pipe > pipe 3<&-'
expect_text err 'the output is incomplete'

# Nor may a season's, or the problems that go beside its CSV.
expect_exit 3 sh -c '"$PROGRAM" --season game.csv > /dev/full'
expect_exit 3 sh -c '"$PROGRAM" --season --csv game.csv 3<> pipe > pipe 3<&-'
expect_exit 3 sh -c '"$PROGRAM" --season --csv game.csv 2> /dev/full'
expect_exit 3 sh -c '"$PROGRAM" --season --csv game.csv 3<> pipe 2> pipe 3<&-'

# Standard input can't stand for two games.
expect_exit 2 "$PROGRAM" --season - - < game.csv
expect_exit 2 sh -c 'cat game.csv | "$PROGRAM" --season - -'

expect_exit 2 "$PROGRAM"
expect_text err LOG

expect_exit 0 "$PROGRAM" --help
expect_text out usage
expect_text out '--rename TEAM:OLD=NEW'
