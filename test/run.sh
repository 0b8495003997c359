#!/bin/sh
# Tests the output and exit codes of the built program, $PROGRAM. It runs in an empty folder.
set -eu

# Runs a command, saves what it prints in the files out and err, and checks its exit code.
expect_exit() {
  expected_code=$1
  shift
  code=0
  "$@" > out 2> err || code=$?
  if [ "$code" != "$expected_code" ]; then
    echo "$*: expected exit code $expected_code, but got $code: $(cat err)"
    exit 1
  fi
}

expect_text() {
  grep -qF -- "$2" "$1" || { echo "expected '$2' in $1, but got: $(cat "$1")"; exit 1; }
}

echo '{"tokens": [{"name": "ink", "purpose": "text", "value": "#333"}]}' > tokens.json
expect_exit 0 "$PROGRAM" define tokens.json
expect_text out '--ink: #333;'

# A stylesheet that's named by a link is rewritten where it is, and keeps its mode.
mkdir styles
echo 'a { color: #343434 }' > styles/a.css
chmod 640 styles/a.css
ln -s styles/a.css link.css
expect_exit 0 "$PROGRAM" apply tokens.json link.css styles/a.css
expect_text out 'Replaced 1 value.'
expect_text styles/a.css 'a { color: var(--ink) }'
test -L link.css
test "$(ls -A styles)" = a.css
test "$(ls -l styles/a.css | cut -c1-10)" = -rw-r-----

# A save replaces only one of a file's hard links, so each that's named is rewritten.
echo 'a { color: #343434 }' > first.css
ln first.css second.css
expect_exit 0 "$PROGRAM" apply tokens.json first.css second.css styles/../first.css
expect_text first.css 'a { color: var(--ink) }'
expect_text second.css 'a { color: var(--ink) }'
expect_text out 'Replaced 2 values.'

expect_exit 2 "$PROGRAM" define missing.json
expect_text err 'no such file or folder'

expect_exit 0 "$PROGRAM" --help
expect_text out usage
