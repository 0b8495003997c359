#!/bin/sh
# Runs the built program on small sites whose translucent backgrounds multiply. Trying every
# combination takes about a GB for each three seconds, so the time limit guards the memory too.
set -eu

echo '{"tokens": [{"name": "ink", "purpose": "text", "value": "#333333"}]}' > tokens.json

dry_run() {
  timeout 12 "$PROGRAM" apply --dry-run "$@" > out 2> err || { echo "apply $1 $2 failed"; exit 1; }
}

# Writes $1 themes, and $2 rules inside three translucent backgrounds.
themes() {
  awk -v themes="$1" -v rules="$2" 'BEGIN {
    for (i = 0; i < themes; i++) {
      printf "[data-theme=t%d] { --bg: rgb(255 255 %d); --tint: rgb(0 0 %d / 5%%) }\n", i, 255 - i, i
    }
    print "body { background: var(--bg) }"
    print ".panel, .panel .card, .panel .card .row { background: var(--tint) }"
    for (i = 0; i < rules; i++) printf ".panel .card .row .part%d { color: #343434 }\n", i
  }' > a.css
}

# Writes $1 stylesheets that each hold the line $2.
modules() {
  rm -f m*.css
  for n in $(seq "$1"); do echo "$2" > "m$n.css"; done
}

for count in 30 60; do
  themes "$count" 100
  dry_run tokens.json a.css
  test "$(grep -c '#343434 -> var(--ink), 0.46 away$' out)" = 100
  grep -qF "Would replace 100 values. Kept for contrast: 0. No close token: 0. Skipped: $((2 * count))." out
done

module='.root { background: #0001 } .root .item { background: #0001; color: #343434 }'
for count in 300 600; do
  modules "$count" "$module"
  dry_run tokens.json m*.css
  test "$(grep -c ':1:69 #343434 -> var(--ink), 0.46 away$' out)" = "$count"
  grep -q "^Would replace $count values. Kept for contrast: 0. No close token: .* Skipped: 0.$" out
done
