# Notes

## Open questions about the spec
- **Is `.dark` in `.dark .footer a` a theme, to be left out at rest?** It's taken not to be, since nothing tells it from a component. Only what's asked of `html` or `body` is. README.md gives that as a limit.
- **Should a rule that's only for a prefixed pseudo-element, such as `::-moz-selection`, cover nothing too?** It's taken so, as for any vendor's prefix. Its text is then also paired with the page behind it, which can keep a value that could have been replaced.

## Rules that must always hold
1. A token is used only for the purpose that I declared for it.
2. A value that I haven't assigned is replaced only by a token within the distance that I allow, and by the nearest one that's safe.
3. No known text and background pair drops below my contrast threshold, and one that was already below it gets no worse.
4. Only the replaced values change. Selectors, comments and addresses stay the same, byte for byte.
5. Every value with no close token shows up in the report.
6. A dry run changes no file, and a failure never leaves a stylesheet half written.
7. Writing the same rule with its theme above `body`, with variables inside its color, or with `:is()` or `:where()` never loses a pair its protection, within the limits that README.md gives.
8. Text inside a component is protected under each narrower form of that component, without my adding an empty rule to say so, within the limits that README.md gives.
9. Naming one more stylesheet never takes away a known pair, apart from the white page that its background covers, and the limits.
10. If a limit may have cost a pair its protection, I'm told.
11. Where 1rem varies, px and rem never replace each other.
12. A value in a variable gets a token only if every use of that variable has the token's purpose.
13. Replacing a value in a variable never takes a known pair below my threshold, or makes worse one that's already below it.
14. Without `--variables`, no value in a variable is replaced. With it, no pair is lost that protects a value without it.
15. A value gets a token beyond the allowed distance only if I assigned it to that token.
16. An assigned value never gets another token.
17. A color that needs a state, a theme, a media query or a particular browser never takes away a pair that shows without it, within the limits that README.md gives.
18. An assignment never takes a faint inherited pair from 1.5 or more to under 1.5.

## Other rules
- A replacement is `var(--name)`, with no fallback.
- A stylesheet with an unclosed comment, string or bracket, a stray bracket or a zero byte is refused, although a browser would guess its way past it.
- Only style rules are edited, including those inside `@media`, `@supports`, `@container`, `@layer`, `@scope`, `@starting-style` and `@keyframes`.
- Of two tokens that are equally near, the one that's listed first wins. A color's place in CIELAB is rounded to thousandths before distances are compared.
- A stylesheet is refused if its blocks nest more than 64 deep, or if one nested rule, written out in full, has more than about 10,000 selector parts.
- Zero, `transparent`, and sizes in units other than px and rem are neither replaced nor reported. Nor are positions, widths, heights, line heights or a shadow's offsets.
- Declarations are taken to be valid CSS. One that a browser would drop for a typo may still have its values replaced.
- In a selector, a vendor's prefix is one hyphen at the start of a pseudo-class or pseudo-element, so `.-ms-grid` has none. It counts for the rules nested inside too, and a variable that only such rules define may be undefined. Their values are still replaced.
- Assigned values are decided first, and then the rest, each in the order of the files and their text. If a text color and its background could each be replaced but not both, the one that's decided earlier is.
- Assignments are first tried all at once, so light text on dark can become dark on light. Those in a pair that this harms are then tried one at a time.
- Where 1rem varies, `20px` still assigns `1.25rem`, at `root_font_size`. Of the two, the one in the token's unit is replaced.
- Two colors are the same assigned value if they round to the same 8 bits in each channel and in opacity.
- A `replaces` has to be valid, and share no value with another token of its purpose, even if its token's name turns out to have another meaning.
- A token is refused if a browser wouldn't read its color, as with `hsl(210, 50, 40)`.
- A token isn't used at all if a stylesheet defines its name with another value or an empty one, as a theme may, or registers it with `@property`. Where 1rem varies, the same size in the other unit is another value. The report says where.
- Every font size that's given to the root counts toward whether 1rem varies, even one that another overrides. One is conditional if it's under an at-rule other than `@layer`, if its selector asks more of `html`, or if it's a `font-size` for particular browsers.
- "Only conditionally" is asked of each stylesheet, since any may be absent. So with `root_font_size` at `10px`, a file that only sets 10px under a media query makes 1rem vary, even if another always sets it.
- A token that's a bare `0` can replace both px and rem.
- A color that comes from a variable is held by the file that uses the variable, although a replacement changes it when the file that defines it is saved. But if only other files define it, it covers the white page as their backgrounds would.
- Only the eleven limits that have a number are warned of. Those under "Pairs that aren't known" in README.md aren't.
- An element with more than 128 text colors or backgrounds that each need a state, and at least one of the other kind, may get a warning although nothing was left untried.
- A pair that's pieced together from several rules is taken never to show if its contrast is under 1.5, or under 3 when the text color is inherited, provided that it's also under the threshold. That goes for text on the white page too. A pair that's written in one rule always counts, and rule 18 holds of the inherited ones.
- Text doesn't show on a background where it's too faint to be believed. So `#111` over another file's black is still tried on the white page, and isn't left with no pair. That's so even where rule 18 keeps it visible on that background.
- The ancestors that `&` brings go below a nested rule's own, so `.a p { .dark & {…} }` is only tried as `.dark .a p`.
- A rule in `@scope (.card)` is inside `.card`. The scope's lower limit is taken as a media query is, which may hold or not.
- An element at rest is also outside `@supports`, `@container` and a scope that has a lower limit, and its earlier siblings are at rest too. Steps at the top of its selector that are only states are left out, so `:not(pre) > code` rests as `code`.
- What a selector asks of the ancestor of `body`, it asks of `html`, with the specificity that it's written with.
- A narrower form counts if its rule sets a text color or a background, even to `none` or `inherit`. What it asks in addition may also be a state or an earlier sibling.
- An ancestor is nested in itself if a colored selector asks for all of it and, further down, for its last step again, as `.nav > ul li ul.open` does for `.nav > ul`.
- States, themes and media queries are taken to be independent, so text under one may be protected against a background under another that rules it out.
- Every selector is a narrower form of the `*` in `* p`, but in `.list > * p` only those that ask for `.list >` are. `*::before` and `::selection` name no ancestor, and nor does the `*` in `* body`.
- A translucent background is blended with the known backgrounds beneath it, or else with white.
- Toward the limit on blending, trying a text on a stack of backgrounds is 1 step, making a blend is 2 for each color in it, and keeping its pair is 32. Colors among which nothing can be replaced don't count. If only `--variables` takes a run past the limit, it's warned of, and the values outside the variables still have all their pairs.
- A gradient counts by its stops, each on any stop of the gradients listed after it.
- A gradient is also looked through if its own rule stops it repeating and gives it a size or an offset.
- A picture, or a color that can't be worked out, is looked through to the color behind it.
- A variable that one color uses twice has the same definition both times. A color that can be worked out under only some definitions counts under those, and is looked through as well.
- A color whose opacity is calculated from a variable is skipped with the same reason as one whose opacity is the variable itself.
- Stylesheets are saved one at a time, in the order they're named, and a pair that spans two has to hold in between. So a second run can sometimes replace a value that the first one kept.
- A file that's named twice is handled once. Its hard links count as other files, so one that isn't named keeps the old text. One that someone edits during the run isn't overwritten, and the run stops there.
- A negative margin becomes `calc(-1 * var(--name))`, unless the token is zero. In minified CSS, a space is added before a replacement that would run into what's before it.
- A suggestion is the most used value of its group, and is within the allowed distance of all the others.
- With `--variables`, a definition outside the style rules, such as the `initial-value` of `@property`, is neither edited nor listed. A `var()` outside them, as in `@page`, is a use that can't take a token.
- A `var()` in a fallback, in `light-dark()` or in a `style()` query is a use that can't take a token. So is a name in the `style()` of an `if()`, even in a variable that isn't used.
- A definition of a token's name still passes its uses on to the variables inside it.
- If a replaceable value outside the variables lies between one theme's text and another theme's background, that pair stays known, and its colors in variables have to keep it too.
- A theme's variables go together through chains, and inside colors such as `hsl(var(--bg))`. Any variable that a color has to come through counts.
