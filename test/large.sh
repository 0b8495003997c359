#!/bin/sh
# Runs the built program on 100,000 rules in one stylesheet, on 100 stylesheets that each style the
# page, and on stylesheets whose combinations multiply.
set -eu

cat > tokens.json <<'JSON'
{"tokens": [
  {"name": "ink", "purpose": "text", "value": "#333"},
  {"name": "muted", "purpose": "text", "value": "#777"},
  {"name": "paper", "purpose": "background", "value": "#fff"},
  {"name": "gap", "purpose": "spacing", "value": "16px"}
]}
JSON

# Writes $1 groups of four rules, with $2, $3 and $4 as the values that have a safe token.
stylesheet() {
  awk -v groups="$1" -v ink="$2" -v paper="$3" -v gap="$4" -v name="$5" 'BEGIN {
    printf "body { color: %s; background: %s }\n", ink, paper
    for (i = 0; i < groups; i++) {
      printf ".%s%d { margin: %s 40px } /* #343434 */\n", name, i, gap
      printf ".%s%d a { color: %s; background: url(a#fff) }\n", name, i, ink
      printf ".%s%d a:hover { color: #767676 }\n", name, i
      printf "@media print { .%s%d { padding: 0 } }\n", name, i
    }
  }'
}

stylesheet 25000 '#343434' white 15px a > one.css
stylesheet 25000 'var(--ink)' 'var(--paper)' 'var(--gap)' a > expected
"$PROGRAM" apply tokens.json one.css > out
cmp expected one.css
grep -qF 'Replaced 50,002 values. Kept for contrast: 25,000. No close token: 25,000.' out

for n in $(seq 100); do stylesheet 25 '#343434' white 15px "a$n-" > "part$n.css"; done
"$PROGRAM" apply tokens.json part*.css > out
for n in $(seq 100); do
  stylesheet 25 'var(--ink)' 'var(--paper)' 'var(--gap)' "a$n-" | cmp - "part$n.css"
done

# A print stylesheet beside them takes no protection away.
echo '* { color: #000 !important; background: none !important }' > print.css
"$PROGRAM" apply tokens.json part*.css print.css > out
grep -qF 'Replaced 0 values. Kept for contrast: 2,500.' out

# A framework's 30 themes and 8 opacities, on four backgrounds that lie on each other.
awk 'BEGIN {
  for (i = 0; i < 30; i++) printf ".theme%d { --c: 255 255 %d }\n", i, 255 - i
  for (i = 3; i <= 10; i++) printf ".opacity%d { --o: %d0%% }\n", i, i
  for (i = 0; i < 100; i++) {
    printf ".a%d, .a%d b, .a%d b i, .a%d b i u { background: rgb(var(--c) / var(--o)) }\n", i, i, i, i
    printf ".a%d b i u { color: #767676 }\n", i
  }
}' > themes.css
"$PROGRAM" apply tokens.json themes.css > out
grep -qF 'Replaced 0 values. Kept for contrast: 100.' out

# A selector with 2 to the power of 41 combinations.
awk 'BEGIN {
  printf ".card { background: #fff } body { background: #000 } :is(.panel, .card)"
  for (i = 0; i < 40; i++) printf " :where(.a%d, .b%d)", i, i
  print " { color: #767676 }"
}' > lists.css
"$PROGRAM" apply tokens.json lists.css > out
grep -qF 'Kept for contrast: 1.' out

# Writes $1 components named $2, each with $3 narrower forms and $4 rules inside. Every $5th form is
# white, where the text can't be replaced. On the black page it could.
components() {
  awk -v count="$1" -v name="$2" -v forms="$3" -v rules="$4" -v every="$5" 'BEGIN {
    print "body { background: #000 }"
    for (c = 0; c < count; c++) {
      for (i = 1; i <= forms; i++) {
        printf ".form%d%s.%s%d", i, i % 2 ? " " : "", name, c
        printf " { background: %s }\n", i % every ? "#000" : "#fff"
      }
      for (i = 0; i < rules; i++) printf ".%s%d .part%d { color: #767676 }\n", name, c, i
    }
  }'
}

components 20000 small 2 3 2 > small.css
"$PROGRAM" apply tokens.json small.css > out 2> err
test ! -s err
grep -qF 'Kept for contrast: 60,000.' out

# One with 100 million combinations gets a spread, and another beside it is still tried in full.
{ components 1 huge 10000 10000 1; components 1 card 30 100 30; } > forms.css
"$PROGRAM" apply tokens.json forms.css > out 2> err
grep -q '^retoken: warning: forms.css:10002:1: .* limit of 500,000 ' err
grep -qF 'Kept for contrast: 10,100.' out

# A thousand variants that each set the same two variables, and a thousand states of one element.
awk 'BEGIN {
  for (i = 0; i < 1000; i++) {
    printf ".a%d { --f: #000%03d; --b: #fff%03d; color: var(--f); background: var(--b) }\n", i, i, i
  }
}' > variants.css
timeout 10 "$PROGRAM" apply tokens.json variants.css > out
grep -qF 'Skipped: 2,000.' out

awk 'BEGIN {
  for (i = 0; i < 1000; i++) printf "body.page%d a { color: #767676; background: #fff }\n", i
}' > states.css
"$PROGRAM" apply tokens.json states.css > out
grep -qF 'Replaced 1,000 values. Kept for contrast: 1,000.' out

# Writes the rule $2 for each number below $1.
numbered() {
  awk -v count="$1" -v rule="$2\n" 'BEGIN { for (i = 0; i < count; i++) printf rule, i }'
}

# Each theme makes an element with each rule inside it, and each element meets every theme.
numbered 100 'body.t%d .card { background: #ffffff }' > cards.css
numbered 1000 '.card .x%d { color: #767676 }' >> cards.css
timeout 10 "$PROGRAM" apply tokens.json cards.css > out
grep -qF 'Replaced 100 values. Kept for contrast: 1,000.' out

numbered 30 'body.t%d { background: #ffffff }' > pages.css
numbered 8000 'body .x%d { color: #767676 }' >> pages.css
timeout 10 "$PROGRAM" apply tokens.json pages.css > out
grep -qF 'Replaced 30 values. Kept for contrast: 8,000.' out

# It's as quick wherever the themes are set, whatever they color, and whichever file they're in.
numbered 1000 '.card .x%d { color: #767676 }' > inside.css
for theme in \
  'html.t%d .card { background: #fff }' \
  '[data-theme=t%d] body .card { color: #000; background: #fff }'
do
  numbered 100 "$theme" > outside.css
  timeout 15 "$PROGRAM" apply --dry-run tokens.json outside.css inside.css > out
  grep -qF 'Would replace 100 values. Kept for contrast: 1,000.' out
done
