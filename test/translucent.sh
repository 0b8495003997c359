#!/bin/sh
# Runs the built program on small sites whose translucent backgrounds multiply. Trying every
# combination takes about a GB for each three seconds, so the time limit guards the memory too.
set -eu

echo '{"tokens": [{"name": "ink", "purpose": "text", "value": "#333333"}]}' > tokens.json

dry_run() {
  timeout 12 "$PROGRAM" apply --dry-run "$@" > out 2> err || { echo "apply $* failed"; exit 1; }
}

# Writes $1 themes, and $2 rules inside three translucent backgrounds.
themes() {
  awk -v themes="$1" -v rules="$2" 'BEGIN {
    for (i = 0; i < themes; i++) {
      printf "[data-theme=t%d] { --bg: rgb(255 255 %d); --tint: rgb(0 0 %d / 5%%) }\n", i, 255 - i, i
    }
    print "body { background: var(--bg) }"
    print ".panel, .panel .card, .panel .card .row { background: var(--tint) }"
    for (i = 0; i < rules; i++) printf ".panel .card .row .part%d { color: #343434 }\n", i
  }' > a.css
}

# Writes $1 stylesheets that each hold the line $2.
modules() {
  rm -f m*.css
  for n in $(seq "$1"); do echo "$2" > "m$n.css"; done
}

expect_warning() {
  test "$(wc -l < err)" = 1
  grep -q '^retoken: warning: .*css:.* may have been missed, .* limit of 60,000,000 steps' err
}

for count in 30 60; do
  themes "$count" 100
  dry_run tokens.json a.css
  expect_warning
  test "$(grep -c '#343434 -> var(--ink), 0.46 away$' out)" = 100
  grep -qF "Would replace 100 values. Kept for contrast: 0. No close token: 0. Skipped: $((2 * count))." out
done

module='.root { background: #0001 } .root .item { background: #0001; color: #343434 }'
for count in 300 600; do
  modules "$count" "$module"
  dry_run tokens.json m*.css
  expect_warning
  test "$(grep -c ':1:69 #343434 -> var(--ink), 0.46 away$' out)" = "$count"
  grep -q "^Would replace $count values. Kept for contrast: 0. No close token: .* Skipped: 0.$" out
done

# A million pairs are within the limit, and so is any number with nothing to replace.
modules 100 "$module"
dry_run tokens.json m*.css
test ! -s err

themes 10 100
dry_run tokens.json a.css
test ! -s err

themes 60 100
sed 's/#343434/var(--ink)/' a.css > done.css
dry_run tokens.json done.css
test ! -s err

# From here on, each layer has $count colors. Every text can take --ink, except the one of #767676,
# which --muted would harm on any of them.
cat > tokens.json <<'JSON'
{"tokens": [
  {"name": "ink", "purpose": "text", "value": "#333333"},
  {"name": "muted", "purpose": "text", "value": "#777777"},
  {"name": "veil", "purpose": "background", "value": "#00000a05"}
]}
JSON

# Gives the selector $2 that many backgrounds in the way $1. $3 is a color with a place for a number.
layer() {
  awk -v how="$1" -v selector="$2" -v color="$3" -v count="$count" 'BEGIN {
    name = "--of-" substr(selector, length(selector))
    if (how == "stops") printf "%s { background: linear-gradient(to top", selector
    if (how ~ /themes/) printf "%s { background: var(%s) }\n", selector, name
    for (i = 0; i < count; i++) {
      value = sprintf(color, how == "equal_themes" ? 0 : how == "repeating_themes" ? i % 8 : i)
      if (how == "stops") printf ", %s", value
      if (how == "fallbacks") printf "%s%s background: %s;", i ? "" : selector, i ? "" : " {", value
      if (how == "layers") printf "@layer { %s { background: %s } }\n", selector, value
      if (how ~ /themes/) printf ".t%d { %s: %s }\n", i, name, value
    }
    print how == "stops" ? ") }" : how == "fallbacks" ? "}" : ""
  }'
}

# However the colors come, a run is quick, and what every combination would harm is kept.
count=50
for how in stops fallbacks layers themes repeating_themes equal_themes; do
  {
    layer "$how" body 'rgb(255 255 2%02d)'
    for selector in .a '.a .b' '.a .b .c'; do layer "$how" "$selector" 'rgb(0 0 %d / 2%%)'; done
    for n in $(seq 100); do echo ".a .b .c .x$n { color: #343434 }"; done
    echo '.a .b .c p { color: #767676 }'
  } > "$how.css"

  for flags in '' --variables; do
    dry_run $flags tokens.json "$how.css"
    test "$(grep -c '#343434 -> var(--ink)' out)" = 100
    grep -qF '#767676: --muted would take' out
  done
done

# Combinations cost time even if they make no pair, being too faint or having nothing to replace.
for text in '#eeeeee' 'var(--ink)'; do
  sed "s/#343434/$text/" themes.css > idle.css
  dry_run tokens.json idle.css
  grep -qF '#767676: --muted would take' out
done
