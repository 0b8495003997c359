# Notes

## Rules that must always hold
1. A token is used only for the purpose that I declared for it. For a value in a variable, every use of that variable has to have that purpose.
2. A value that I've assigned gets that token or none. Any other is replaced only by a token within the distance that I allow, and by the nearest one that's safe.
3. No replacement, in a variable or outside one, takes a known text and background pair below my contrast threshold, or makes worse one that's already below it.
4. An assignment never takes a faint inherited pair from 1.5 or more to under 1.5.
5. Only the replaced values change. Selectors, comments and addresses stay the same, byte for byte.
6. Every value with no close token shows up in the report.
7. A dry run changes no file, and a failure never leaves a stylesheet half written.
8. Where 1rem varies, px and rem never replace each other.
9. Without `--variables`, no value in a variable is replaced. With it, no pair is lost that protects a value without it.
10. Within the limits that README.md gives, a pair keeps its protection:
    - when the same rule is written with its theme above `body`, with variables inside its color, or with `:is()` or `:where()`
    - under each narrower form of the component that its text is in, without my adding an empty rule to say so
    - beside a color that needs a state, a theme, a media query or a particular browser, if it shows without that
    - when I name one more stylesheet, apart from the white page that its background covers
11. If a limit may have cost a pair its protection, I'm told.

## Other rules

### Reading and saving
- A stylesheet with an unclosed comment, string or bracket, a stray bracket or a zero byte is refused, although a browser would guess its way past it. So is one whose blocks nest more than 64 deep, or in which one nested rule, written out in full, has more than about 10,000 selector parts.
- Declarations are taken to be valid CSS. One that a browser would drop for a typo may still have its values replaced.
- Only style rules are edited, including those inside `@media`, `@supports`, `@container`, `@layer`, `@scope`, `@starting-style` and `@keyframes`. A definition outside them, such as the `initial-value` of `@property`, isn't listed either, even with `--variables`.
- Zero, `transparent`, and sizes in units other than px and rem are neither replaced nor reported. Nor are positions, widths, heights, line heights or a shadow's offsets.
- A color whose opacity is calculated from a variable is skipped with the same reason as one whose opacity is the variable itself.
- A replacement is `var(--name)`, with no fallback. A negative margin becomes `calc(-1 * var(--name))`, unless the token is zero. In minified CSS, a space is added before a replacement that would run into what's before it.
- Stylesheets are saved in the order they're named. A pair that spans two has to hold in between, so a second run can sometimes replace a value that the first one kept.
- A file that's named twice is handled once. Its hard links count as other files, so one that isn't named keeps the old text. One that someone edits during the run isn't overwritten, and the run stops there.

### Tokens, and choosing among them
- A token is refused if a browser wouldn't read its color, as with `hsl(210, 50, 40)`.
- A token isn't used at all if a stylesheet defines its name with another value or an empty one, as a theme may, or registers it with `@property`. The report says where. Its `replaces` has to be valid all the same, and share no value with another token of its purpose.
- A color's place in CIELAB is rounded to thousandths before distances are compared.
- Two colors are the same assigned value if they round to the same 8 bits in each channel and in opacity.
- Assignments are first tried all at once, so light text on dark can become dark on light. Those in a pair that this harms are then tried one at a time, and the other values after them, each in the order of the files and their text. If a text color and its background could each be replaced but not both, the one that's decided earlier is.
- A suggestion is the most used value of its group.

### 1rem
- Every font size that's given to the root counts toward whether 1rem varies, even one that another overrides. One is conditional if it's under an at-rule other than `@layer`, if its selector asks more of `html`, or if it's a `font-size` whose value is for particular browsers.
- "Only conditionally" is asked of each stylesheet, since any may be absent. So with `root_font_size` at `10px`, a file that only sets 10px under a media query makes 1rem vary, even if another always sets it.
- Where 1rem varies, a stylesheet that defines a token's name with the same size in the other unit gives it another value. But `20px` assigns `1.25rem` even there, at `root_font_size`, and the one in the token's unit is replaced.
- A token that's a bare `0` can replace both px and rem.

### Variables
- A `var()` is a use that can't take a token if it's in a fallback, in `light-dark()` or in a declaration outside the style rules, as in `@page`. So is a name in the `style()` of an `if()`, even in a variable that isn't used.
- A definition of a token's name passes its uses on to the variables inside it.
- A color that comes from a variable is held by the file that uses the variable. But if only other files define it, it covers the white page as their backgrounds would.
- A variable that one color uses twice has the same definition both times. A color that can be worked out under only some definitions counts under those, and is looked through as well.

### Selectors
- A vendor's prefix is one hyphen at the start of a pseudo-class or pseudo-element, so `.-ms-grid` has none. It counts for the rules nested inside too. Such a rule's values can be replaced, but a variable that only such rules define may be undefined.
- A rule that's only for a prefixed pseudo-element, such as `::-moz-selection`, covers nothing either. Its text is also paired with the page behind it, which can keep a value that could have been replaced.
- The ancestors that `&` brings go below a nested rule's own, so `.a p { .dark & {…} }` is only tried as `.dark .a p`.
- What a selector asks of the ancestor of `body`, it asks of `html`, with the specificity that it's written with.
- States, themes and media queries are taken to be independent, so text under one may be protected against a background under another that rules it out. A scope's lower limit is taken as a media query is, which may hold or not.
- An element at rest is also outside `@supports`, `@container` and a scope that has a lower limit, and its earlier siblings are at rest too. Steps at the top of its selector that are only states are left out, so `:not(pre) > code` rests as `code`.
- A narrower form counts if its rule sets a text color or a background, even to `none` or `inherit`. What it asks in addition may also be a state or an earlier sibling.
- Every selector is a narrower form of the `*` in `* p`, but in `.list > * p` only those that ask for `.list >` are. `*::before` and `::selection` name no ancestor, and nor does the `*` in `* body`.
- An ancestor is nested in itself if a colored selector asks for all of it and, further down, for its last step again, as `.nav > ul li ul.open` does for `.nav > ul`.
- An element with more than 128 text colors or backgrounds that each need a state, and at least one of the other kind, may get a warning although nothing was left untried.

### Backgrounds
- A pair that's written in one rule always counts. One that's pieced together from several rules, or is on the white page, is taken never to show if its contrast is under 1.5 and under the threshold. For inherited text, README.md gives 3 in place of 1.5.
- Text doesn't show on a background where it's too faint to be believed, even one on which rule 4 keeps it visible. So `#111` over another file's black is still tried on the white page, and isn't left with no pair.
- A gradient counts by its stops, each on any stop of the gradients listed after it. It's also looked through if its own rule stops it repeating and gives it a size or an offset.
- A picture, or a color that can't be worked out, is looked through to the color behind it. A translucent background with no known one beneath it is blended with white.
- Toward the limit on blending, trying a text on a stack of backgrounds is 1 step, making a blend is 2 for each color in it, and keeping its pair is 32. Colors among which nothing can be replaced don't count. A run that only `--variables` takes past the limit is warned of too.
