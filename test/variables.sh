#!/bin/sh
# Runs the built program with --variables on 100,000 rules that use 1,000 variables, under five themes.
set -eu

cat > tokens.json <<'JSON'
{"tokens": [
  {"name": "ink", "purpose": "text", "value": "#333"},
  {"name": "muted", "purpose": "text", "value": "#777"},
  {"name": "paper", "purpose": "background", "value": "#fff"},
  {"name": "gap", "purpose": "spacing", "value": "16px"}
]}
JSON

# The dark themes' text can take --muted, since it isn't on the light themes' white. If $1 is 1, each
# variable gets its color through all those before it.
themes() {
  awk -v chained="$1" -v light="$2" -v dark="$3" -v paper="$4" 'BEGIN {
    for (t = 0; t < 5; t++) {
      printf ".theme%d {\n", t
      for (i = 0; i < 500; i++) {
        if (chained && i) printf "  --f%d: var(--f%d); --b%d: var(--b%d);\n", i, i - 1, i, i - 1
        else printf "  --f%d: %s; --b%d: %s;\n", i, t % 2 ? dark : light, i, t % 2 ? "#000" : paper
      }
      print "}"
    }
  }'
}

awk 'BEGIN {
  for (i = 0; i < 100000; i++) {
    printf ".c%d { color: var(--f%d); background: var(--b%d) }\n", i, i % 500, int(i / 200)
  }
}' > uses.css

themes 0 '#767676' '#757575' white > variables.css
timeout 60 "$PROGRAM" apply --variables tokens.json variables.css uses.css > out
grep -qF 'Replaced 2,500 values. Kept for contrast: 1,500. No close token: 1,000.' out
themes 0 '#767676' 'var(--muted)' 'var(--paper)' | cmp - variables.css

themes 1 '#767676' '#757575' white | cat - uses.css > chains.css
timeout 60 "$PROGRAM" apply --variables tokens.json chains.css > out
grep -qF 'Replaced 5 values. Kept for contrast: 3. No close token: 2.' out

# A thousand variants that each set the same two variables make a million combinations in each rule.
awk 'BEGIN {
  for (i = 0; i < 1000; i++) {
    printf ".a%d { --f: #000%03d; --b: #fff%03d; ", i, i, i
    print "color: var(--f); background: var(--b) }"
  }
}' > variants.css
timeout 20 "$PROGRAM" apply --variables tokens.json variants.css > out
grep -qF 'Kept for contrast: 0.' out
grep -qF 'Skipped: 0.' out
