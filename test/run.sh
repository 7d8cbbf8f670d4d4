#!/bin/sh
# Tests the output and exit codes of the built program, $PROGRAM. It runs in an empty folder.
set -e

# Runs a command, saves what it prints in the files out and err, and checks its exit code.
expect_exit() {
  expected_code=$1
  shift
  code=0
  "$@" > out 2> err || code=$?
  if [ "$code" != "$expected_code" ]; then
    echo "$*: expected exit code $expected_code, but got $code: $(cat err)"
    exit 1
  fi
}

expect_text() {
  grep -qF -- "$2" "$1" || { echo "expected '$2' in $1, but got: $(cat "$1")"; exit 1; }
}

echo '0012345.2026.104-86 Silva v. Fone' > docket
printf 'Autos 00123\n45.2026.104-86\n' > notices
expect_exit 0 "$PROGRAM" docket notices
expect_text out '[00123 45.2026.104-86]'

cat notices | expect_exit 0 "$PROGRAM" docket
expect_text err '1 certain'

expect_exit 1 "$PROGRAM" docket . notices
expect_text out certain

# The list goes to the file out, which a pattern such as * names too once it exists.
expect_exit 1 "$PROGRAM" docket notices out
expect_text err '1 certain'
expect_text err 'out: the list is being written to it'

if [ -w /dev/full ]; then
  expect_exit 3 sh -c '"$PROGRAM" docket notices > /dev/full'
  expect_text err 'the list is incomplete'
fi

# A large file is shared among the cores, and a pipe isn't.
yes 'Intime-se nos autos 0012345.2026.104-86, e' | head -n 50000 | tr , '\f' > large
cat large | expect_exit 0 "$PROGRAM" docket
mv out from_pipe
expect_exit 0 "$PROGRAM" docket < large
cmp out from_pipe
expect_text err '50000 certain'

# The setting reaches every core. With any other, these numbers aren't found.
yes 'Intime-se nos autos 00123,Caderno 3;12;45.2026.104-86 e' | head -n 30000 | tr ',;' '\f\n' > broken
expect_exit 0 "$PROGRAM" docket broken --heading-lines 2
expect_text err '30000 certain'
expect_text out '30000 to 30001'
expect_exit 0 "$PROGRAM" docket broken
expect_text err ' 0 certain'

yes 'Intime-se;nos autos 00123;Forum;7,Caderno;45.2026.104-86 e' | head -n 30000 | tr ',;' '\f\n' > broken
expect_exit 0 "$PROGRAM" docket broken --footer-lines 2
expect_text err '30000 certain'

# A named pipe's time changes with every write, and that's no failure.
mkfifo fifo
cat large > fifo &
expect_exit 0 "$PROGRAM" docket fifo
expect_text err '50000 certain'

"$PROGRAM" docket large 2> err | head -n 2 > out
expect_text err 'the list is incomplete'

# The full pipe holds the sieve up while the file is written again, with its last notice first.
echo '0481907.2025.031-32 Souza' | cat docket - > both
yes 'Autos 0012345.2026.104-86, que' | head -n 20000 > silva
echo 'Autos 0481907.2025.031-32, que' > souza
cat silva souza > day
touch -t 202001010000 day
"$PROGRAM" both day 2> err | { head -n 2; cat souza silva > day; cat; } > out
expect_text err 'the list is incomplete'

expect_exit 2 "$PROGRAM" missing
expect_text err 'no such file or folder'

expect_exit 0 "$PROGRAM" --help
expect_text out usage
expect_text out --once
