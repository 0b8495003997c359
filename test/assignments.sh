#!/bin/sh
# Runs the built program on 100,000 rules, with 100 tokens that are assigned 1,000 colors each,
# and with assignments that depend on each other.
set -eu

# A different dark color for each number.
dark='function dark(n) { return sprintf("#%02x%02x%02x", n / 4096, n / 64 % 64, n % 64) }'

# The even tokens are dark enough for white, and the odd ones aren't.
awk "$dark"'BEGIN {
  print "{\"tokens\": ["
  for (t = 0; t < 100; t++) {
    printf "{\"name\": \"t%d\", \"purpose\": \"text\", \"value\": \"%s\", \"replaces\": [", t, t % 2 ? "#ccc" : "#555"
    for (i = t; i < 100000; i += 100) printf "%s\"%s\"", (i > t ? ", " : ""), dark(i)
    print "]},"
  }
  print "{\"name\": \"paper\", \"purpose\": \"background\", \"value\": \"#fff\", \"replaces\": [\"#eee\"]}]}"
}' > tokens.json

# If $1 is 1, it's as the run should leave it.
stylesheet() {
  awk -v done="$1" "$dark"'BEGIN {
    for (i = 0; i < 100000; i++) {
      text = done && i % 2 == 0 ? sprintf("var(--t%d)", i % 100) : dark(i)
      printf ".c%d { color: %s; background: %s }\n", i, text, done ? "var(--paper)" : "#eee"
    }
  }'
}

stylesheet 0 > a.css
timeout 60 "$PROGRAM" apply tokens.json a.css > out
stylesheet 1 | cmp - a.css
grep -qF 'Replaced 150,000 values. Kept for contrast: 50,000. No close token: 0.' out
test "$(grep -c ', as assigned$' out)" = 150000

# Black and white swap. But one yellow text keeps its black background, which keeps the white text
# on that, and so on along a chain of 4,000 variables.
cat > tokens.json <<'JSON'
{"tokens": [
  {"name": "ink", "purpose": "text", "value": "#000", "replaces": ["#fff"]},
  {"name": "paper", "purpose": "background", "value": "#fff", "replaces": ["#000"]}
]}
JSON

awk 'BEGIN {
  print ".first { color: #ff0; background: var(--b0) }"
  for (i = 0; i < 2000; i++) {
    printf ".v%d { --f%d: #fff; --b%d: #000 }\n", i, i, i
    printf ".a%d { color: var(--f%d); background: var(--b%d) }\n", i, i, i
    printf ".b%d { color: var(--f%d); background: var(--b%d) }\n", i, i + 1, i
  }
  for (i = 0; i < 100000; i++) printf ".c%d { color: #fff; background: #000 }\n", i
}' > chain.css
timeout 30 "$PROGRAM" apply --variables tokens.json chain.css > out
grep -qF 'Replaced 200,000 values. Kept for contrast: 4,000.' out
