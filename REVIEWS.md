# Reviews

## 2027-01-08, at 23785f5
I read the code, and ran the built program on:
- assigned values in many notations, at rounding ties, and swapped with each other, in one file and in two
- variables, themes and chains, colors beyond sRGB, and ways of setting 1rem
- links, hard links, a file named twice, one cut short, an empty one, other encodings, and the output of `define`
- four real stylesheets, a generated one like Tailwind's, and large ones of several shapes
- about 65,000 random pairs of odd stylesheets, as dry runs. None panicked or hung.

I found no lost data, and no fault in `replaces` itself. Below, the settings are the defaults, and each case has just the token that it names.

### Bugs, worst first
**1. A few KB of themes with a translucent variable take many GB.** With a text token `#333`, run `apply --dry-run` on the 6.7 KB that this prints:

    awk -v themes=30 -v rules=100 'BEGIN {
      for (i = 0; i < themes; i++) printf "[data-theme=t%d] { --bg: rgb(255 255 %d); --tint: rgb(0 0 %d / 5%%) }\n", i, 255 - i, i
      print "body { background: var(--bg) }"
      print ".panel, .panel .card, .panel .card .row { background: var(--tint) }"
      for (i = 0; i < rules; i++) printf ".panel .card .row .part%d { color: #343434 }\n", i
    }'

It should replace 100 values within seconds. Three translucent backgrounds are within README.md's limits, and it gives a few seconds for 100 themes with 1,000 rules inside them. Written as `rgb(var(--tint) / 5%)`, the same site takes 0.2 s, with a warning. As it is above, I stopped it after 55 s, at 14 GB and with nothing printed. Others did finish:

| Themes | Translucent backgrounds | Rules | Time | Memory |
|-|-|-|-|-|
| 30 | 3 | 10 | 13 s | 3.6 GB |
| 30 | 3 | 30 | 42 s | 10.7 GB |
| 30 | 2 | 1,000 | 19 s | 11 GB |
| 10 | 3 | 1,000 | 8 s | 4.7 GB |

**2. Text on an inherited translucent background is taken below the threshold.** With a text token `#5a5a5a`:

    .a { background: rgba(0,0,0,.1) }
    .a .b { background: inherit; color: #555 }

`#555` should be kept. A browser paints the tint twice, so the token takes the contrast from 4.73 to 4.38. The program says just that if `inherit` is written out as `rgba(0,0,0,.1)`, and README.md lists no such limit. It replaced `#555`, with no warning.

**3. A `var()` in an at-rule's condition isn't counted as a use.** With `--variables` and a spacing token `16px`:

    :root { --g: 15px }
    a { padding: var(--g) }
    @container (width > var(--g)) { b { top: 0 } }

`15px` should be skipped, since NOTES.md says that a `var()` outside the style rules is a use that can't take a token (and see its rule 12). With `@page { margin: var(--g) }` it is skipped. Here it was replaced, which moves the breakpoint.

**4. A root font size that's set through `:scope` is missed.** With a spacing token `16px`:

    :scope { font-size: 10px }
    a { padding: 1rem }

Outside `@scope`, `:scope` is the root, so this should be refused for want of `root_font_size`, as it is with `:root`. The program replaced `1rem`, which is 10px, by the 16px token and called that exact. Few people write this.

**5. Unrelated animations are paired.** With a text token `#777`:

    body { background: #000 }
    @keyframes a { to { color: #767676 } }
    @keyframes b { to { background: #fff } }

`#767676` should be replaced, as it is without the last line, since nothing puts the two on one element. It was kept for its contrast with `#fff`. Nine animations of each kind also bring the warning about the limit of 8, and 2,000 that set both colors in `from` and `to` take 14 s.

### For the owner to decide
Each of these was replaced with no warning. README.md or NOTES.md names these gaps:

| Stylesheet | Token | What happens |
|-|-|-|
| `.card{background:#222} .card-title{color:#fff}` | text `#333`, replaces `#fff` | The classes meet only in the markup. Contrast goes from 15.9 to 1.3. |
| `body{color:#999;background:#fff} .card{background:#eee}` | background `#999`, replaces `#eee` | The inherited text is taken to be too faint to show. It ends up on its own color. |
| `.card{background:#eee}` | background `#111`, replaces `#eee` | No text color is known, so the browser's black ends up on `#111`. |
| `:root{--fg:#767676;--bg:#000} .light{--fg:#000;--bg:#fff;background:var(--bg)} body{color:var(--fg);background:var(--bg)}` | text `#777`, with `--variables` | Themes are kept apart, but the panel inherits the body's text: 4.54 to 4.47. So it goes with a link whose color is `--link: var(--fg)` on `:root`. |
| `:root{--fg:#fff;--bg:#000} .ghost{--fg:#767676;--bg:transparent} body,.ghost{color:var(--fg);background:var(--bg)}` | text `#737373`, with `--variables` | The same rule, for an outline button on the page's black: 4.62 to 4.42. |
| `html{color-scheme:dark} p{color:#808080}` | text `#7b7b7b` | It's judged on white. On a dark page of `#121212` it goes from 4.74 to 4.42. |
| `a{background:#fff;color:rgb(from #767676 r g b)}` | background `#fafafa` | The text color can't be worked out: 4.54 to 4.35. So it goes with `color-mix()`. |
| `a{background:#fff;background:radial-gradient(center, ellipse cover, #fff 0%, #eee 100%)}` | background `#fff` | A browser dropped the old syntax and showed white. With `var()` in it, it shows no background. |

Neither file names these, although you could fairly leave them out:

| Stylesheet | Token | What happens |
|-|-|-|
| `a{color:#424242;background:#fff;opacity:.73}` | text `#474747` | `opacity` is ignored. What shows goes from about 4.6 to 4.35. |
| `h1{background:#fff;-webkit-text-fill-color:#767676}` | background `#fafafa` | That color makes no pair: 4.54 to 4.35. |
| `body{background:#fff} h1{background:#767676;background-clip:text;color:transparent}` | background `#777` | The background is the text here: 4.54 to 4.47. |

Two more do no harm to a page:
- An assigned swap of white on black for black on white is kept if the two colors are in different files, or if a third color, such as a link's, can't follow. The report then says "from 21.00 to 1.00", and doesn't name that cause.
- Colors in `border-image`, `text-emphasis`, `-webkit-text-stroke` and `backdrop-filter` aren't in the report at all.

## 2027-01-08, at a4507ff
A second review of the same code, which looked where the first didn't. Its five bugs aren't repeated here. I ran the built program on:
- about 150 small stylesheets, for states, rules for every child, pseudo-elements, nesting, `@scope`, old browsers' hacks and gradients
- about 60 odd token values. None that a browser would reject got through to `define`.
- a file's mode and owner, long and odd names, a full standard output, and two runs on one file at once, 200 times. Nothing was lost.
- hundreds of stylesheets in one run, the same one many times, many pages that each color one component, and 100,000 distinct colors

There was no browser, so what a page shows is worked out from CSS's rules. The settings are the defaults. **Unless a case names another, the only token is the background `#fafafa`.** Under `#767676` text, that takes `#fff` from 4.54 to 4.35.

### Bugs, worst first
**1. A hover color takes away the protection of the link at rest.**

    a { color: #767676 }
    .footer { background: #fff }
    .footer a:hover { color: #000 }

`#fff` should be kept. The last rule puts an `a` in `.footer`, and it's `#767676` whenever it isn't hovered. The program keeps `#fff` if that rule sets only `text-decoration`, or is in another file. Here it replaced it, with no warning, and README.md lists no such limit. A background token `#777` that replaces `#fff` is taken too, which leaves a contrast of 1.01.

So it goes with `@media print { .footer a { color: #000 } }` as the last rule. README.md's own example fails in the same way. It says that `a:hover` meets a `.card` that's only dark under a media query "if some selector puts an `a` in a `.card`", but a text token `#737373` takes this from 4.62 to 4.42:

    a:hover { color: #767676 }
    @media (prefers-color-scheme: dark) { .card { background: #000 } }
    .card a:focus { color: #fff }

**2. Pages that each color one component take minutes.** With a text token `#333`, run `apply --dry-run` on the 56 KB that this prints:

    awk -v pages=700 -v rules=700 'BEGIN {
      for (i = 0; i < pages; i++) printf "body.page-%d .hero { background: #fefefe }\n", i
      for (i = 0; i < rules; i++) printf ".hero .part%d a { color: #343434 }\n", i
    }'

It should take seconds. It's within the limit of 500,000 combinations, and README.md gives a few seconds both for 1,000 themes of one element and for 100 themes with 1,000 rules inside them. It took 214 s. With 500 of each it took 25 s, and with 1,000 pages and just 100 rules, about a minute. If the pages color `body` itself, 700 of each take 0.7 s.

**3. A few hundred small stylesheets that share class names take many GB.** CSS modules do that, with `.root` and `.item` in every file. With a text token `#333`, name 300 files that each hold this line, 23 KB in all:

    .root { background: #0001 } .root .item { background: #0001; color: #343434 }

It took 17 s and 9 GB, where opaque backgrounds take 0.1 s and 31 MB. README.md warns that such sites take longer, but not that they can exhaust the memory. Varied modules do it too, at six rules each and with one background in eight translucent: 200 took 1 GB, 300 took 5.8 GB, and I stopped 400 (125 KB) at over 12 GB. This is like the first review's bug 1, but needs no themes or variables.

**4. A state with no tag or class before it makes no pair.**

    .menu > li { color: #767676 }
    .menu > :hover { background: #fff }

`#fff` should be kept, as it is with `.menu > li:hover` and with `.menu > *`. README.md says that an element is tried with the states that each other rule needs, and lists no such limit. It was replaced, with no warning. So it goes with stripes by `.menu > :nth-child(odd)`, and with `a { color: #767676 } :focus { background: #fff }`. A test in src/matching.tests expects that a bare `:hover` never applies to `.a`, so that last case may be meant, and then README.md should say so.

**5. What's written for particular browsers hides a pair from all the others.**

    .bar { background-color: #fff; background-image: linear-gradient(top, #fff, #eee) }
    .bar a { color: #767676 }

The first `#fff` should be kept. Browsers drop the old syntax, so that color is what shows, and the report itself skips the gradient as being for particular browsers. It's kept if it's written as `background: #fff`. Here it was replaced, with no warning, as it is under `-moz-linear-gradient()`.

A hack in a selector does the same. Only old Microsoft browsers read the last rule here, yet `#fff` was replaced. With the hack written as `color: #000 \9`, it's kept.

    .bar { background: #fff } .bar a { color: #767676 }
    _:-ms-lang(x), .bar a { color: #000 }

**6. A root font size that's set through `:not()` is missed.** With a spacing token `16px`, `*:not(i) { font-size: 10px } a { padding: 1rem }` should be refused for want of `root_font_size`, as it is with `*`. The program replaced `1rem`, which is 10px, and called that exact. The first review's bug 4 is another such selector.

### For the owner to decide
Each of these was replaced with no warning, and goes from 4.54 to 4.35 unless it says otherwise. README.md or NOTES.md names these gaps, or one that's near enough:

| Stylesheet | What's missed |
|-|-|
| `.nav li{background:#fff} .nav a{color:#767676}` | Only the markup puts the link in the item. So it goes with `tr:nth-child(odd)` and `td`. Both are very common. |
| `.btn.primary{background:#000} .card .btn{color:#767676}`, with a text token `#737373` | Narrower forms are tried for ancestors, and not for the element itself: 4.62 to 4.42. |
| `[data-theme=dark]{background:#000} p{color:#767676}`, with a text token `#737373` | A theme that names neither `html` nor `body` isn't behind the page's text: 4.62 to 4.42. |
| `.card.on>*{background:#fff} .card p{color:#767676}` | A rule for every child doesn't combine with a narrower form. |
| `:root{--line:linear-gradient(#eee,#eee) no-repeat 0 100%/100% 2px} body{background:#fff} a{color:#767676;background:var(--line)}` | An underline that's kept in a variable is taken to cover the page. Written out, it doesn't. |
| `b{padding:16px;padding:16px constant(safe-area-inset-left)}`, with a spacing token `16px` | This isn't about contrast. A browser dropped the second declaration. With `var()` in it, it's kept, and the padding becomes 0. |

Neither file names these:

| Stylesheet | What's missed |
|-|-|
| `:host{background:#fff} p{color:#767676}` | A web component's own background isn't behind its text. |
| `input{background:#fff} ::-webkit-input-placeholder{color:#767676}` | Only the unprefixed `::placeholder` is put in a field. |
| `p{color:#767676} ::selection{background:#000}`, with a text token `#737373` | A bare `::selection` doesn't meet the color of `p`: 4.62 to 4.42. |

One more does no harm to a page: a color with `calc()` inside and no variable, such as `rgb(calc(255) 255 255)`, isn't in the report at all.
