# retoken

Replaces the hard-coded colors and sizes in stylesheets with a designer's named tokens. Each value gets the nearest token for its purpose, or the one that it's assigned to, provided that the text stays readable. Values with no close token are grouped into suggestions for the palette.

    stet build -o tmp/retoken
    tmp/retoken apply --dry-run example/tokens.json example/site.css
    tmp/retoken define example/tokens.json

`apply TOKENS STYLESHEETS...` rewrites the `.css` files in place, so that `#343434` becomes `var(--text)`. With `--dry-run` it only prints the report, and with `--variables` it also replaces the values in the stylesheets' own variables. `define TOKENS` prints the `:root { … }` rule that defines the tokens. **Your pages have to load that rule.**

The example's report is:

    Would replace:
      example/site.css:2:15 #343434 -> var(--text), 0.46 away
      example/site.css:2:36 white -> var(--surface), exact
      example/site.css:3:17 1px -> var(--hairline), exact
      example/site.css:3:27 hsl(0 0% 86%) -> var(--line), 0.71 away
      example/site.css:3:51 15px -> var(--space-4), 1px away

    Kept to protect contrast:
      example/site.css:4:22 rgb(118, 118, 118): --text-muted would take its contrast with example/site.css:2:36 white from 4.54 to 4.47

    Missing from the palette:
      {"name": "spacing-24px", "purpose": "spacing", "value": "24px"}
        is close to 2 uses. The nearest token is --space-4, 8px away.
        24px at example/site.css:3:56
        25px at example/site.css:4:54

    Would replace 5 values. Kept for contrast: 1. No close token: 2. Skipped: 0.

The exit code is 0 on success, 2 if an input is refused (and then no file is changed), and 3 if a file or the report couldn't be written.

## The token file
It's JSON, like [example/tokens.json](example/tokens.json). Each of its `tokens` has a `name`, a `purpose` and a `value`, which is a color or a size in px or rem. It may also list the values that it `replaces`.

| Purpose | A color replaces one in | A size replaces one in |
|-|-|-|
| `text` | `color`, `caret-color`, `text-decoration` | `font-size`, `font` |
| `background` | `background`, with its gradients | |
| `border` | `border`, `outline`, `column-rule` | the same, as their width |
| `shadow` | `box-shadow`, `text-shadow` | |
| `icon` | `fill`, `stroke` | |
| `spacing` | | `margin`, `padding`, `gap`, `border-spacing` |
| `radius` | | `border-radius` |

Longhands such as `border-top-color` count too. Colors may be hex, names, `rgb`, `hsl`, `hwb`, `lab`, `lch`, `oklab`, `oklch` or `color`. The report lists those that are skipped, such as one inside `color-mix()`, one in a custom property without `--variables`, one whose opacity is a variable, or one in `filter` or in a property that ends in `-color` and has no purpose.

| Setting | Default | Meaning |
|-|-|-|
| `color_distance` | `3` | The most that a color may move, as ΔE\*76 in CIELAB, where about 2 is just noticeable. A percent of opacity counts as 1. Opaque and translucent colors never replace each other. |
| `size_distance` | `"10%"` | The most that a size may move, as a share of it or as a size such as `"2px"`. |
| `contrast` | `4.5` | The WCAG ratio that no known pair may be taken below. A pair that's already below it may not get worse. |
| `root_font_size` | `"16px"` | What 1rem is. It's required if a stylesheet sets another. |

1rem varies if a stylesheet gives the root a font size that isn't known to equal `root_font_size` (`62.5%` is 10px, and `clamp()` is unknown), or sets a size other than 16px only conditionally. Then px and rem are two kinds. They don't replace each other, share a suggestion or count as each other's nearest token, and "Missing from the palette" writes rem values in rem. Distances stay in px, at `root_font_size`.

## Assigned values
A token can name the values that it stands for:

    {"name": "ink", "purpose": "text", "value": "#333333", "replaces": ["#444", "#222"]}

Wherever such a value has the token's purpose, it becomes that token, however far away it is, and even if another is nearer. Its line in the report ends in `, as assigned`. With `--variables`, that goes for values in variables too. The notation doesn't matter, so `#444` also assigns `rgb(68 68 68)`, and `20px` also assigns `1.25rem` and a margin's `-20px`. It does nothing to a value that's merely close, or that's skipped or ignored. If the token isn't used because its name has another meaning, its `replaces` is ignored.

In two cases an assigned value stays as it is, and gets no other token either:
- Its token would harm a known pair, or a faint one as below. It's listed under "Kept to protect contrast".
- 1rem varies, and one of the two is in px and the other in rem. It's listed under "Missing from the palette", even if another token is close, and a warning on standard error says why.

**Only known pairs are protected,** which matters more the further a color moves. White text whose background is only given in the markup will become black if you assign it so.

**Faint inherited text stays visible.** Inherited text whose contrast is under 3, and under the threshold, is taken never to show, and makes no known pair. But if such a pair is at 1.5 or more and has an assigned color, no replacement of any of its colors may take it under 1.5. A value that would is listed under "Kept to protect contrast". So with `body { color: #999 }`, a card's `#eee` doesn't become `#999`. That rule's limit is that the pair may still get worse, down to 1.5, and that it isn't protected at all if it's already under 1.5 or has no assigned color. In a later run, a color that has become its token is no longer an assigned one.

The list may be empty, repeat a value or hold the token's own. Both commands refuse an entry that couldn't be a token's value, or that isn't of this token's kind: an opaque color, a translucent color or a size. They also refuse a value that's assigned to two tokens of one purpose.

## Values in variables
With `--variables`, `--gray6: #343434` becomes `--gray6: var(--text)` if every use of `--gray6` is for text.

A use is a `var()` in an ordinary property, or a name in a `style()` query, that leads to the variable, directly or through other variables. Uses in all the named stylesheets count, for each of its definitions. **Uses in scripts, markup and other files can't be seen,** so check those yourself.

Each color and size in a definition is judged as if it were written out at each use. If it would be replaceable for the same purpose at all of them, it's treated as any other value of that purpose, and is reported once, at its own place. So `--rule: 1px solid #ddd`, used in `border`, holds two. Any other is skipped, with the first of these reasons that applies:
- one that would apply in any property, such as `it's inside a function`
- `its variable isn't used`
- `its use at a.css:3:16 can't take a token`, which names the first such use, as in `width`, `calc()`, the root's font size or a `style()` query
- `its variable has several purposes: text, background`

A size is only listed if it would be at some use. A definition of a token's own name is neither edited nor listed as skipped.

A color in a variable is in every known pair that it shows in, even if the other color is in a variable too. It changes when the file that defines it is saved.

**A theme's variables go together.** If a text color and its background come through two variables, and two rules each define both, as `:root` and `.dark` do, then one rule's text color isn't paired with the other's background. A rule that defines only one of the two is paired with every definition of the other. The two variables may be anywhere in their chains, or inside a color such as `hsl(var(--bg))`.

That rule's limit is that it doesn't look at where the two rules apply. A page can still mix their colors, and **that pair isn't protected:** text may inherit its color from outside a `.dark` panel that sets only its background, or one of the four definitions may be `!important`. In these cases the themes' colors are paired all the same:
- The pair also has a replaceable value outside the variables, such as a translucent background in between. No pair that protects a value without `--variables` is lost.
- A color can come by several chains, and no one choice of two variables keeps it apart on all of them.
- A color with variables inside has more combinations than are tried.

## Known pairs
The command sees no HTML, so it follows the cascade as far as the selectors show it. Name all of a site's stylesheets in one run. A text color and a background are a known pair if they meet:
- in one rule, or on one element, as with `.button` and `.button:hover`
- through an ancestor, as with `.card` and `.card .hint`, through the root of an `@scope`, or through `body` and `html`
- through a rule for every child, as with `.card > *` and `.card p`
- through a narrower form of an ancestor, as with `.card.selected` or `.dark .card`, and `.card .hint`
- in any of those ways under a media query or a theme such as `body.dark`, `html.dark` or `[data-theme=dark] body`, or through a `var()` that the stylesheets or tokens define

Any stylesheet may be absent from a page, so a pair is known if it shows with any choice of them. A rule only hides a pair, by overriding or covering one of its colors, if it's in a file that holds one of them. So a print.css takes no protection away, while a theme file that sets both a dark background and the text on it still hides the usual text there. A variable that only other files define may be undefined, and is looked through as well. The one exception is that text that shows on another file's background isn't also tried on the white page which that background covers.

What's written for particular browsers makes its own pairs, but overrides and covers nothing. That's a declaration with a vendor's prefix in its value, a hack such as `\9`, or the old `linear-gradient(top, …)`, even in a variable. It's also any rule with a vendor's prefix anywhere in its selectors, as in `_:-ms-lang(x), .bar a`.

A bare `::placeholder` makes the pairs that the empty rules `input::placeholder {}` and `textarea::placeholder {}` would add. So does the one in `.form ::placeholder`, inside `.form`.

A narrower form of `.card` asks all that `.card` asks, and more: further classes, attributes, an id, a tag or ancestors. If the stylesheets color `.dark .card`, then `.card p` is also tried as `.dark .card p`, under its own media queries, and the cascade decides what shows there. That goes for each ancestor that a selector names, with one narrower form at a time. So the text of `.list .card p` meets `.list.dark`, `.card.selected` and `.dark .list .card`. A form that has ancestors of its own has to ask for all of the selector's too, so `.night .card` makes no pair with `.day .card p`. Nor does `.card.night` with `.card.day p`, or a bare `.dark` with `.card p`. An ancestor that's nested in itself counts too, so the text of `.nav > ul a` meets `.nav > ul ul`, although that of `.nav > ul > a` doesn't.

An ancestor makes a combination for each of its narrower forms with each selector that names it. Up to 500,000 of those are tried in a run, beginning with the ancestors that make the fewest. For an ancestor that no longer fits, only some are, with every form and every selector in at least one, so a pair can be missed there.

Each selector's element is tried as it is, with the states, themes and media queries that each other rule needs, and with those that a text color and a background need between them. So `a:hover` meets a `.card` that's only dark under a media query, if some selector puts an `a` in a `.card`. That goes for the 8 nearest such text colors and the 8 nearest such backgrounds. A pair can be missed beyond those, or if it only shows when a third rule's state holds as well.

Whatever its rule sets, the element is also tried at rest, without that rule's states, themes and media queries. So `.footer a:hover`, `body.sale .footer a` and `.footer a` under `@media print` each make the pairs that the empty rule `.footer a {}` would add, while an unconditional `.footer a { color: #000 }` hides the usual link color. A narrower form is tried at rest too. Any pseudo-class counts as a state, and a theme is whatever is asked of `html` or `body`.

Below an ancestor that's named by a tag, a class, an id or an attribute, a step that's only a state meets every element that `*` would there. So `.menu > :hover` and `.menu *:focus` meet `.menu > li`.

A step of a selector may stand for any ancestor that fits it, so `.menu > li a` applies to `.menu > li li a`, and `li:hover a` does when either `li` is hovered. If one selector can fit an element in more than 8 such ways, the 8 that use the nearest ancestors are tried.

Each alternative of `:is()` or `:where()` makes the pairs that it would if it were written out, with the specificity that CSS gives. One with a descendant or child combinator inside and no `&`, such as `:is(.a .b)`, is left unknown, and so are lists more than 64 deep inside each other. If a selector's lists make more than 1,024 combinations, only some are tried, with every alternative in at least one.

A color that gets its channels or its opacity from variables, such as `hsl(var(--bg))`, counts under each of their definitions and fallbacks, and is never edited. If it has more than 256 combinations, the first 256 count, and so does each rule's own, in which a variable that the rule doesn't set has its first definition. Where one such color lies on others, as text or as a translucent background, and together they have more than 1,024 combinations, each of its values is tried on only some of theirs, with none left out. One that can't be worked out is looked through, as when it needs `calc()` or runs to more than 1,000 numbers, signs and variables.

Text is paired through up to 3 translucent backgrounds. From the third gradient of one declaration on, neighbors that can both be seen through aren't blended with each other.

A translucent background is blended with every combination of colors that may be beneath it, and every text color is tried on each blend. That may take up to 60,000,000 steps in a run, which is enough for about 1,500,000 such pairs. If it would take more, the whole run's blends are thinned out. Where more than 16 combinations meet, each color on top is then tried on the darkest and the lightest of what's beneath and on only some of the rest, with none left out. With `--variables`, a color that several definitions give is blended in only some of their combinations. So a pair can be missed.

Text with no known background is judged as if `html` had a white one, which the report calls `the white page`. A background with no known text color makes no pair.

### Warnings
Each limit above that has a number prints one line on standard error if it leaves something untried, in a dry run too. The line names one rule that's concerned. The report, the edits and the exit code are the same as without it.

    retoken: warning: a.css:4:1: a pair may have been missed, because of the limit of 3 translucent backgrounds on each other

### Pairs that aren't known
These are limits too, but there's no warning for them:
- classes that meet only in the markup, such as `.card` and `.card-title`
- `.dark .card` with `.list .card p`, since each asks for an ancestor that the other lacks
- a link's usual color on `.footer`, if only `.dark .footer a { color: #000 }` puts it there. An ancestor that isn't named as `html` or `body` is no theme, and is never left out
- a wholly bare state, as in `:hover` or `:focus a`, with an element whose selector doesn't ask for that state
- a pair that needs a third rule's state, or two narrower forms at once
- one attribute test that implies another, as `[href^=https]` does `[href^=http]`. Only `[a=b]` is known to match `[a]`, and `h1 + p` to match `h1 ~ p`
- a pseudo-class's argument that's spelled two ways, as `2n+1` and `2n + 1`
- one theme's text color with another's background, where both are in variables, as above
- a pair that's hidden by a selector hack with no vendor's prefix, such as `_:future, .bar a`, or by other syntax that browsers drop, such as `radial-gradient(center, …)`. Every browser is taken to read those
- a color in `@keyframes` with the element that's animated
- text on `background: currentColor`, on a gradient inside `image-set()`, or on the blend of two gradients in one variable
- the page behind `var(--bg)` where only a theme defines it, or behind a gradient that another rule makes small

NOTES.md has the finer rules.

## How sure it is
**Proved,** for the values, tokens and pairs that were found:
- A value only gets a token that has its purpose. The token is within the allowed distance, unless the value is assigned to it.
- A value that isn't assigned gets the nearest such token that harms no pair, given what the other values got. Of two that are equally near, it gets the one that's listed first. It's counted as having no close token only if there's none.
- An assigned value never gets another token. It gets its own, unless that would harm a pair, given what the other values got, or would swap px and rem where 1rem varies.
- No pair is taken below the threshold, and none that was below it gets worse. The exception is a pair that's marked as faint, which isn't taken from 1.5 or more to under 1.5. That also holds if a run stops after saving only some of the stylesheets.
- Where 1rem varies, px and rem don't replace each other or share a suggestion. This is proved of sizes that are marked with their unit. Noticing that 1rem varies, and marking the sizes when it does, are only tested.
- A value in a variable gets a purpose if all of the variable's uses have that purpose, and not otherwise. A chain of variables passes on every use that was found. Finding the uses, and telling what each one is for, directly or through a chain, are only tested.
- Each chosen token is written over its own value in its own stylesheet, and every other byte stays as it was.
- Those contents are saved one stylesheet at a time, in order, until all are saved or a save fails.
- A dry run changes no file, and nor does `define`.
- Every value with no close token is in a group for its purpose, and a group's suggestion is within the allowed distance of its other values.

The proofs cover choosing the tokens and editing the text. They take on trust what comes before: the options, the tokens and their `replaces`, where each value is, what it's for, and which colors make a pair. **So a pair that isn't found isn't protected.** They also trust the program's own figures for a color's place in CIELAB and for a pair's contrast, before and after. They end where the new text is handed over to be saved.

**Checked on every run,** before anything is saved: the edits are in order and don't overlap, and the new text, read back, has the same selectors, comments, strings and addresses. Each save also checks that the file still holds what was read.

**Only tested:**
- reading the command line, the CSS and the token file, which includes knowing an assigned value in any notation and refusing one that two tokens claim
- noticing that a file is named twice, or that a stylesheet gives a token's name another meaning
- which purpose a property has, and which values are skipped and why
- finding the pairs, marking the faint ones, keeping themes apart, and the formulas for CIELAB and contrast
- that assigned values are decided first, and are all replaced if they're safe together
- that a replacement is valid CSS
- that every run without `--dry-run` goes on to save, and that a save writes what it's given, whole or not at all
- the printed report, the warnings and the exit code

Beside the examples, there are these tests:
- A model of a browser matches selectors and runs the cascade on generated stylesheets. What it shows on a selector's element, as written and at rest, has to be a known pair, within the limits above, and no pair there may be one that it could never show. It knows tags, classes, `:hover`, themes, descendants, children, media queries and `!important`. Ids, attributes, siblings, pseudo-elements, layers and gradients aren't in it, and rest on examples and the comparisons below.
- Generated sites of four stylesheets, with variables, gradients and layers, have to keep every pair that any three of them have, apart from the covered white page. They also have to keep every pair when a hack for particular browsers is added.
- The whole command runs at each limit and just past it, except that the limits on narrower forms and on blending are tried at a small size, and far past their real ones.
- Smaller models cover one element each: its gradients on top of each other, which color wins among layers, scopes and hacks, and which attributes and siblings imply others.
- The whole command runs on generated sites of three stylesheets, with hues, translucent colors, sizes and every purpose, both with assignments and without. A model with its own arithmetic judges the written files and the report.
- Other tests write a generated stylesheet in two ways, such as with `:is()` and without, and expect the same pairs. Narrower forms are compared with a slow model that writes out an empty rule for each.
- With `--variables`, a slow model writes each value out at each use. Another judges the files that the whole command leaves for generated themes. Values outside the variables have to have the same pairs with the option as without.
- A simulated machine kills a run, cuts its power and fails its disk at each file operation, and a script runs 100,000 rules, which takes a few seconds. So do 1,000 states or themes of one element, since their time grows with the square of their number, and 100 themes with 1,000 rules inside them. Another script gives 100,000 rules as many assigned colors, and is as quick.

A third script runs sites of a few KB whose translucent backgrounds multiply, such as 60 themes on three layers, or 600 stylesheets that share two class names. Measured by hand, each takes up to about 2 seconds and under 1 GB. On generated sites, a lower limit on blending has to lose no pair without a warning, and to keep each gray text on its darkest and its lightest background.

Dozens of stylesheets that all color the same elements take longer, since each may be absent. Such sites took about 20 seconds when timed by hand.

With `--variables`, a script runs 100,000 rules that use 1,000 variables under five themes, in about 5 seconds. Timed by hand, that took 6 to 11 seconds when the rules chose their variables at random, and up to 15 seconds and 2 GB if no rule defines both of them, so that every theme's text meets every theme's background.
