# retoken

Stylesheets tend to collect many slightly different grays and spacings. retoken is a command that replaces them with a designer's *tokens*, which are named colors and sizes that each have a purpose, such as text or border. It edits the stylesheets in place, so that `color: #343434` becomes `color: var(--text)`.

Each value gets the nearest token for its purpose, or the token that the designer has assigned it to. A value stays as it is if the stylesheets show that its token would make some text too hard to read. Values with no close token are grouped into suggestions for the palette.

## Try it
Run these commands from the top of the project. They build the program, and show what it would do to [a small stylesheet](example/site.css) with [six tokens](example/tokens.json).

    stet build -o tmp/retoken
    tmp/retoken apply --dry-run example/tokens.json example/site.css

The second command changes no file, and prints this report:

    Would replace:
      example/site.css:2:15 #343434 -> var(--text), 0.46 away
      example/site.css:2:36 white -> var(--surface), exact
      example/site.css:3:17 1px -> var(--hairline), exact
      example/site.css:3:27 hsl(0 0% 86%) -> var(--line), 0.71 away
      example/site.css:3:51 15px -> var(--space-4), 1px away

    Kept to protect contrast:
      example/site.css:4:22 rgb(118, 118, 118): --text-muted would take its contrast with example/site.css:2:36 white from 4.54 to 4.47

    Missing from the palette:
      {"name": "spacing-24px", "purpose": "spacing", "value": "24px"}
        is close to 2 uses. The nearest token is --space-4, 8px away.
        24px at example/site.css:3:56
        25px at example/site.css:4:54

    Would replace 5 values. Kept for contrast: 1. No close token: 2. Skipped: 0.

Five values have a close token. The hint's gray is kept, because its token would take its contrast under 4.5. Two sizes have no close token, so the report suggests a new one.

To make the changes, leave out `--dry-run`, and name all of your site's stylesheets in one run. **Your pages then have to load the rule that defines the tokens,** which this command prints:

    tmp/retoken define example/tokens.json

## What's proved, and what's only tested
The program first reads the stylesheets, to find the values and to work out which text colors meet which backgrounds. Such a text color and background are called a *pair*. It then chooses the tokens and edits the text. The choosing and the editing are proved, but the reading is only tested. **A pair that isn't found isn't protected,** so look over your pages after a run, and see [the limits](#limits).

**These rules are proved,** for the values, tokens and pairs that were found:
- A value only gets a token that has its purpose. The token is within the allowed distance, unless the value is assigned to it.
- A value that isn't assigned gets the nearest such token that harms no pair, given what the other values got. Of two that are equally near, it gets the one that's listed first. It's counted as having no close token only if there's none.
- An assigned value never gets another token. It gets its own, unless that would harm a pair, given what the other values got, or would swap px and rem where 1rem varies.
- No pair is taken below the contrast threshold, and none that was below it gets worse. The exception is a pair that's marked as faint, because its inherited text may never show. That isn't taken from 1.5 or more to under 1.5. All of this also holds if a run stops after saving only some of the stylesheets.
- Where 1rem varies, px and rem don't replace each other or share a suggestion. This is proved of sizes that are marked with their unit. Noticing that 1rem varies, and marking the sizes when it does, are only tested.
- A value in a variable gets a purpose if all of the variable's uses have that purpose, and not otherwise. A chain of variables passes on every use that was found. Finding the uses, and telling what each one is for, directly or through a chain, are only tested.
- Each chosen token is written over its own value in its own stylesheet, and every other byte stays as it was.
- Those contents are saved one stylesheet at a time, in order, until all are saved or a save fails.
- A dry run changes no file, and nor does `define`.
- Every value with no close token is in a group for its purpose, and a group's suggestion is within the allowed distance of its other values.

The proofs take on trust the options, the tokens and their assigned values, where each value is, what it's for, and which colors make a pair. They also trust the program's own figures for the distance between colors (their places in CIELAB) and for a pair's contrast, before and after. They end where the new text is handed over to be saved.

**Some things are checked on every run.** Before anything is saved, the program checks that the edits are in order and don't overlap, and that the new text, read back, has the same selectors, comments, strings and addresses. Each save also checks that the file still holds what was read.

**The rest is only tested,** in the ways that [the last section](#how-its-tested) describes:
- Tests cover reading the command line, the CSS and the token file. That includes knowing an assigned value in any notation, and refusing one that two tokens claim.
- They cover noticing that a file is named twice, or that a stylesheet gives a token's name another meaning.
- They cover which purpose a property has, and which values are skipped and why.
- They cover finding the pairs, marking the faint ones, keeping themes apart, and the formulas for CIELAB and contrast.
- They check that assigned values are decided first, and are all replaced if they're safe together.
- They check that a replacement is valid CSS.
- They check that every run without `--dry-run` goes on to save, and that a save writes what it's given, whole or not at all.
- They check the printed report, the warnings and the exit code.

## Reference
NOTES.md has the rules that must always hold, and some finer ones.

### Commands
`apply TOKENS STYLESHEETS...` rewrites the `.css` files in place. With `--dry-run` it only prints the report, and with `--variables` it also replaces the values in the stylesheets' own variables. `define TOKENS` prints the `:root { … }` rule that defines the tokens.

The exit code is 0 on success, 2 if an input is refused (and then no file is changed), and 3 if a file or the report couldn't be written.

### The token file
The token file is JSON, like [example/tokens.json](example/tokens.json). Each of its `tokens` has a `name`, a `purpose` and a `value`, which is a color or a size in px or rem. It may also list the values that it `replaces`.

| Purpose | A color replaces one in | A size replaces one in |
|-|-|-|
| `text` | `color`, `caret-color`, `text-decoration` | `font-size`, `font` |
| `background` | `background`, with its gradients | |
| `border` | `border`, `outline`, `column-rule` | the same, as their width |
| `shadow` | `box-shadow`, `text-shadow` | |
| `icon` | `fill`, `stroke` | |
| `spacing` | | `margin`, `padding`, `gap`, `border-spacing` |
| `radius` | | `border-radius` |

Longhands such as `border-top-color` count too. Colors may be hex, names, `rgb`, `hsl`, `hwb`, `lab`, `lch`, `oklab`, `oklch` or `color`. The report lists those that are skipped, such as one inside `color-mix()`, one in a custom property without `--variables`, one whose opacity is a variable, or one in `filter` or in a property that ends in `-color` and has no purpose.

| Setting | Default | Meaning |
|-|-|-|
| `color_distance` | `3` | The most that a color may move, as ΔE\*76 in CIELAB, where about 2 is just noticeable. A percent of opacity counts as 1. Opaque and translucent colors never replace each other. |
| `size_distance` | `"10%"` | The most that a size may move, as a share of it or as a size such as `"2px"`. |
| `contrast` | `4.5` | The WCAG ratio that no known pair may be taken below. A pair that's already below it may not get worse. |
| `root_font_size` | `"16px"` | What 1rem is. It's required if a stylesheet sets another. |

1rem varies if a stylesheet gives the root a font size that isn't known to equal `root_font_size` (`62.5%` is 10px, and `clamp()` is unknown), or sets a size other than 16px only conditionally. Then px and rem are two kinds. They don't replace each other, share a suggestion or count as each other's nearest token, and "Missing from the palette" writes rem values in rem. Distances stay in px, at `root_font_size`.

### Assigned values
A token can name the values that it stands for:

    {"name": "ink", "purpose": "text", "value": "#333333", "replaces": ["#444", "#222"]}

Wherever such a value has the token's purpose, it becomes that token, however far away it is, and even if another is nearer. Its line in the report ends in `, as assigned`. With `--variables`, that goes for values in variables too. The notation doesn't matter, so `#444` also assigns `rgb(68 68 68)`, and `20px` also assigns `1.25rem` and a margin's `-20px`. It does nothing to a value that's merely close, or that's skipped or ignored. If the token isn't used because its name has another meaning, its `replaces` is ignored.

In two cases an assigned value stays as it is, and gets no other token either:
- Its token would harm a known pair, or a faint one as below. It's listed under "Kept to protect contrast".
- 1rem varies, and one of the two is in px and the other in rem. It's listed under "Missing from the palette", even if another token is close, and a warning on standard error says why.

A `replaces` list may be empty, repeat a value or hold the token's own. Both commands refuse an entry that couldn't be a token's value, or that isn't of this token's kind: an opaque color, a translucent color or a size. They also refuse a value that's assigned to two tokens of one purpose.

**Faint inherited text stays visible.** Inherited text whose contrast is under 3, and under the threshold, is taken never to show, and makes no known pair. But if such a pair is at 1.5 or more and has an assigned color, no replacement of any of its colors may take it under 1.5. A value that would is listed under "Kept to protect contrast". So with `body { color: #999 }`, a card's `#eee` doesn't become `#999`. That rule's limit is that the pair may still get worse, down to 1.5, and that it isn't protected at all if it's already under 1.5 or has no assigned color. In a later run, a color that has become its token is no longer an assigned one.

### Values in variables
With `--variables`, `--gray6: #343434` becomes `--gray6: var(--text)` if every use of `--gray6` is for text.

A use is a `var()` in an ordinary property, or a name in a `style()` query, that leads to the variable, directly or through other variables. Uses in all the named stylesheets count, for each of its definitions. **Uses in scripts, markup and other files can't be seen,** so check those yourself.

Each color and size in a definition is judged as if it were written out at each use. If it would be replaceable for the same purpose at all of them, it's treated as any other value of that purpose, and is reported once, at its own place. So `--rule: 1px solid #ddd`, used in `border`, holds two. Any other is skipped, with the first of these reasons that applies:
- one that would apply in any property, such as `it's inside a function`
- `its variable isn't used`
- `its use at a.css:3:16 can't take a token`, which names the first such use, as in `width`, `calc()`, the root's font size or a `style()` query
- `its variable has several purposes: text, background`

A size is only listed if it would be at some use. A definition of a token's own name is neither edited nor listed as skipped.

A color in a variable is in every known pair that it shows in, even if the other color is in a variable too. It changes when the file that defines it is saved.

**A theme's variables go together.** If a text color and its background come through two variables, and two rules each define both, as `:root` and `.dark` do, then one rule's text color isn't paired with the other's background. A rule that defines only one of the two is paired with every definition of the other. The two variables may be anywhere in their chains, or inside a color such as `hsl(var(--bg))`.

In these cases the themes' colors are paired all the same:
- The pair also has a replaceable value outside the variables, such as a translucent background in between. No pair that protects a value without `--variables` is lost.
- A color can come by several chains, and no one choice of two variables keeps it apart on all of them.
- A color with variables inside has more combinations than are tried.

### Known pairs
The command sees no HTML, so it follows the cascade as far as the selectors show it. Name all of a site's stylesheets in one run. A text color and a background are a known pair if they meet:
- in one rule, or on one element, as with `.button` and `.button:hover`
- through an ancestor, as with `.card` and `.card .hint`, through the root of an `@scope`, or through `body` and `html`
- through a rule for every child, as with `.card > *` and `.card p`
- through a narrower form of an ancestor, as with `.card.selected` or `.dark .card`, and `.card .hint`
- in any of those ways under a media query or a theme such as `body.dark`, `html.dark` or `[data-theme=dark] body`, or through a `var()` that the stylesheets or tokens define

Text with no known background is judged as if `html` had a white one, which the report calls `the white page`. A background with no known text color makes no pair.

**Any stylesheet may be absent from a page,** so a pair is known if it shows with any choice of them. A rule only hides a pair, by overriding or covering one of its colors, if it's in a file that holds one of them. So a print.css takes no protection away, while a theme file that sets both a dark background and the text on it still hides the usual text there. A variable that only other files define may be undefined, and is looked through as well. The one exception is that text that shows on another file's background isn't also tried on the white page which that background covers.

**What's written for particular browsers** makes its own pairs, but overrides and covers nothing. That's a declaration with a vendor's prefix in its value, a hack such as `\9`, or the old `linear-gradient(top, …)`, even in a variable. It's also any rule with a vendor's prefix anywhere in its selectors, as in `_:-ms-lang(x), .bar a`.

**A narrower form** of `.card` asks all that `.card` asks, and more: further classes, attributes, an id, a tag or ancestors. If the stylesheets color `.dark .card`, then `.card p` is also tried as `.dark .card p`, under its own media queries, and the cascade decides what shows there. That goes for each ancestor that a selector names, with one narrower form at a time. So the text of `.list .card p` meets `.list.dark`, `.card.selected` and `.dark .list .card`. A form that has ancestors of its own has to ask for all of the selector's too, so `.night .card` makes no pair with `.day .card p`. Nor does `.card.night` with `.card.day p`, or a bare `.dark` with `.card p`. An ancestor that's nested in itself counts too, so the text of `.nav > ul a` meets `.nav > ul ul`, although that of `.nav > ul > a` doesn't.

**Each selector's element is tried in several states.** It's tried as it is, with the states, themes and media queries that each other rule needs, and with those that a text color and a background need between them. So `a:hover` meets a `.card` that's only dark under a media query, if some selector puts an `a` in a `.card`.

Whatever its rule sets, the element is also tried at rest, without that rule's states, themes and media queries. So `.footer a:hover`, `body.sale .footer a` and `.footer a` under `@media print` each make the pairs that the empty rule `.footer a {}` would add, while an unconditional `.footer a { color: #000 }` hides the usual link color. A narrower form is tried at rest too. Any pseudo-class counts as a state, and a theme is whatever is asked of `html` or `body`.

Below an ancestor that's named by a tag, a class, an id or an attribute, a step that's only a state meets every element that `*` would there. So `.menu > :hover` and `.menu *:focus` meet `.menu > li`.

A step of a selector may stand for any ancestor that fits it, so `.menu > li a` applies to `.menu > li li a`, and `li:hover a` does when either `li` is hovered.

Each alternative of `:is()` or `:where()` makes the pairs that it would if it were written out, with the specificity that CSS gives.

A bare `::placeholder` makes the pairs that the empty rules `input::placeholder {}` and `textarea::placeholder {}` would add. So does the one in `.form ::placeholder`, inside `.form`.

**A color that gets its channels or its opacity from variables,** such as `hsl(var(--bg))`, counts under each of their definitions and fallbacks, and is never edited. One that can't be worked out, as when it needs `calc()`, is looked through.

**A translucent background** is blended with every combination of colors that may be beneath it, and every text color is tried on each blend.

## Limits
**Only known pairs are protected,** which matters more the further a color moves. White text whose background is only given in the markup will become black if you assign it so.

### Limits that are warned of
A few lines of CSS can stand for more combinations than there's time to try. Each limit in this list prints one line on standard error if it leaves something untried, in a dry run too. The line names one rule that's concerned. The report, the edits and the exit code are the same as without it.

    retoken: warning: a.css:4:1: a pair may have been missed, because of the limit of 3 translucent backgrounds on each other

- **States.** A text color and a background that each need a state, a theme or a media query are tried together for the 8 nearest such text colors and the 8 nearest such backgrounds. A pair can be missed beyond those.
- **Ancestors.** If one selector can fit an element in more than 8 ways, the 8 that use the nearest ancestors are tried.
- **Narrower forms.** An ancestor makes a combination for each of its narrower forms with each selector that names it. Up to 500,000 of those are tried in a run, beginning with the ancestors that make the fewest. For an ancestor that no longer fits, only some are, with every form and every selector in at least one, so a pair can be missed there.
- **`:is()` and `:where()`.** Lists more than 64 deep inside each other are left unknown. If a selector's lists make more than 1,024 combinations, only some are tried, with every alternative in at least one.
- **Variables inside a color.** If a color's variables make more than 256 combinations, the first 256 count, and so does each rule's own, in which a variable that the rule doesn't set has its first definition. Where one such color lies on others, as text or as a translucent background, and together they have more than 1,024 combinations, each of its values is tried on only some of theirs, with none left out. One that runs to more than 1,000 numbers, signs and variables is looked through.
- **Translucent backgrounds.** Text is paired through up to 3 translucent backgrounds. From the third gradient of one declaration on, neighbors that can both be seen through aren't blended with each other.
- **Blending.** Blending translucent backgrounds may take up to 60,000,000 steps in a run, which is enough for about 1,500,000 pairs on blends. If it would take more, the whole run's blends are thinned out. Where more than 16 combinations meet, each color on top is then tried on the darkest and the lightest of what's beneath and on only some of the rest, with none left out. With `--variables`, a color that several definitions give is blended in only some of their combinations. So a pair can be missed.

### Pairs that aren't known
There's no warning for these. Some pairs can't be told from the selectors:
- classes or tags that meet only in the markup, such as `.card` and `.card-title`, `.nav li` and `.nav a`, or `tr` and `td`
- `.dark .card` with `.list .card p`, since each asks for an ancestor that the other lacks
- a link's usual color on `.footer`, if only `.dark .footer a { color: #000 }` puts it there. An ancestor that isn't named as `html` or `body` is no theme, and is never left out
- the page's text on the background of a bare `[data-theme=dark]` or of `:host`
- a wholly bare state, as in `:hover` or `:focus a`, with an element whose selector doesn't ask for that state
- a bare `::selection` with an element's own color, or a prefixed placeholder such as `::-webkit-input-placeholder` with its field
- a pair that needs a third rule's state, or two narrower forms at once
- a narrower form of the element itself, as `.btn.primary` is for `.card .btn`, or one in a rule for every child, as in `.card.on > *` with `.card p`
- an alternative of `:is()` or `:where()` that has a descendant or child combinator inside and no `&`, such as `:is(.a .b)`
- one attribute test that implies another, as `[href^=https]` does `[href^=http]`. Only `[a=b]` is known to match `[a]`, and `h1 + p` to match `h1 ~ p`
- a pseudo-class's argument that's spelled two ways, as `2n+1` and `2n + 1`
- a pair that's hidden by a selector hack with no vendor's prefix, such as `_:future, .bar a`, or by other syntax that browsers drop, such as `radial-gradient(center, …)`. Every browser is taken to read those
- a color in `@keyframes` with the element that's animated

Others come from ways of coloring that aren't followed:
- `color-scheme`, `opacity`, `-webkit-text-fill-color` and `background-clip: text`, which can each cost a pair its protection
- a color that's worked out from another, as with `color-mix()` or `rgb(from …)`
- `background: inherit` over a translucent background, which a browser paints twice and the program only once
- text on `background: currentColor`, on a gradient inside `image-set()`, or on the blend of two gradients in one variable
- the page behind `var(--bg)` where only a theme defines it, or behind a gradient that another rule makes small, or that's made small inside a variable

With `--variables`, one theme's text color isn't paired with another's background where both are in variables. That rule doesn't look at where the two themes apply, so a page can still mix their colors, and **that pair isn't protected.** Text may inherit its color from outside a `.dark` panel that sets only its background, or get it through a variable that's set further out. A theme's background may be transparent, or one of the four definitions may be `!important`.

### Other limits
- A `var()` in an `@container` size condition isn't seen as a use, so `--variables` can move that breakpoint.
- A root font size that's set through `:scope` or `*:not(i)` is missed. One in a rule with a vendor's prefix in its selectors counts as unconditional.
- A declaration that browsers drop, such as one with `constant()` or `radial-gradient(center, …)`, may have its values replaced. With `var()` in it, it's no longer dropped, and cancels the fallback before it.
- Colors in `border-image`, `text-emphasis`, `-webkit-text-stroke`, `backdrop-filter` and `rgb(calc(…))` aren't reported.
- Colors in unrelated `@keyframes` are paired, which can keep a value needlessly. Nine animations of text and nine of backgrounds also bring the warning about the limit of 8.
- An assigned swap of white on black for black on white is kept if the two colors are in different files, or if a third color, such as a link's, can't follow. The report then says "from 21.00 to 1.00", and doesn't name that cause.

### Speed
- 100,000 rules take a few seconds, even with as many assigned colors. So do 100 themes with 1,000 rules inside them, and 1,000 states or themes of one element, whose time grows with the square of their number.
- Sites of a few KB whose translucent backgrounds multiply, such as 60 themes on three layers, or 600 stylesheets that share two class names, take up to about 2 seconds and under 1 GB.
- With `--variables`, 100,000 rules that use 1,000 variables under five themes take about 5 seconds. That was 6 to 11 seconds when the rules chose their variables at random, and up to 15 seconds and 2 GB if no rule defines both of them, so that every theme's text meets every theme's background.
- Dozens of stylesheets that all color the same elements take longer, since each may be absent. Such sites took about 20 seconds.
- Hundreds of pages that each color one component are slow. 500 of them, with 500 rules inside, took 53 seconds.
- Thousands of animations are slow too. 2,000 that each set both colors took about 20 seconds.

## How it's tested
Beside the examples, there are these tests:
- A model of a browser matches selectors and runs the cascade on generated stylesheets. What it shows on a selector's element, as written and at rest, has to be a known pair, within the limits above, and no pair there may be one that it could never show. It knows tags, classes, `:hover`, themes, descendants, children, media queries and `!important`. Ids, attributes, siblings, pseudo-elements, layers and gradients aren't in it, and rest on examples and the comparisons below.
- Generated sites of four stylesheets, with variables, gradients and layers, have to keep every pair that any three of them have, apart from the covered white page. They also have to keep every pair when a hack for particular browsers is added.
- The whole command runs at each limit and just past it, except that the limits on narrower forms and on blending are tried at a small size, and far past their real ones.
- Smaller models cover one element each: its gradients on top of each other, which color wins among layers, scopes and hacks, and which attributes and siblings imply others.
- The whole command runs on generated sites of three stylesheets, with hues, translucent colors, sizes and every purpose, both with assignments and without. A model with its own arithmetic judges the written files and the report.
- Other tests write a generated stylesheet in two ways, such as with `:is()` and without, and expect the same pairs. Narrower forms are compared with a slow model that writes out an empty rule for each.
- With `--variables`, a slow model writes each value out at each use. Another judges the files that the whole command leaves for generated themes. Values outside the variables have to have the same pairs with the option as without.
- A simulated machine kills a run, cuts its power and fails its disk at each file operation.
- On generated sites, a lower limit on blending has to lose no pair without a warning, and to keep each gray text on its darkest and its lightest background.
- Scripts run the built program on the sites in the first two points under "Speed", and on the first site in the third. The other times, and the memory, were measured by hand.
