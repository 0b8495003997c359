// Notices what's written for particular browsers, which the others drop.
import ./stylesheet { Declaration, Run, Stylesheet }

// There are three signs of it, and which of them count depends on what's being decided.
// - `value`: the value has a vendor's prefix, a hack such as \9 or !ie, or linear-gradient(top, …).
// - `names`: one of those seems to be in a variable's name, as the escape in var(--a\.5) does.
// - `selectors`: the rule, or one around it, has a vendor's prefix anywhere in its selectors.
pub table Matter | value: Bool | names: Bool | selectors: Bool {
  // Whether a value can't be replaced. A browser drops a declaration that it can't read and keeps
  // the one before, but with var() in it, the declaration is always kept. A rule that's dropped for
  // its selectors is dropped either way.
  editing        | true        | true        | false

  // Whether a variable's values end up in a hack. Its name is gone once it's written out.
  substituting   | true        | false       | false

  // Whether a color can't be counted on to override or cover another. Any sign is enough.
  hiding         | true        | true        | true

  // Whether a definition may be missing. A browser keeps a custom property whatever its value.
  defining       | false       | false       | true

  // Whether the root's font size is conditional. README.md gives a prefixed rule's as a limit.
  sizing_root    | true        | true        | false
}

// `is_prefixed` has an entry for each block, if the selectors count.
pub type Hacks { sheet: read Stylesheet, matter: Matter, is_prefixed: List<Bool> }

pub fn Hacks.of(sheet: read Stylesheet, matter: Matter) -> Hacks {
  Hacks { sheet, matter, is_prefixed: if matter.selectors { prefixed_blocks(sheet) } else { [] } }
}

pub fn Hacks.are_in(self, declaration: Declaration) -> Bool {
  (@matter.selectors and @is_prefixed[declaration.block])
    or (@matter.value and @are_in_value(declaration.value))
}

fn Hacks.are_in_value(self, value: Run) -> Bool {
  for piece in value.first..value.end {
    if @sheet.pieces[piece].kind is :string | :address { continue }
    if not @matter.names and @sheet.has_at(piece - 1, "var(") { continue }

    text = @sheet.lower(piece)
    is_vendors = ["-webkit-", "-moz-", "-ms-", "-o-"].any(prefix => text.starts_with(prefix))
    is_old_gradient = text.ends_with("linear-gradient(")
      and @sheet.lower(piece + 1) is "top" | "right" | "bottom" | "left" | "center"
    if is_vendors or is_old_gradient or text.has('\\') or text == "!" { return true }
  }

  false
}

fn prefixed_blocks(sheet: Stylesheet) -> List<Bool> {
  var found = List<Bool>()
  for block in sheet.blocks {
    found.push(
      (block.parent is some(parent) and found[parent])
        or (block.at_rule is none | some("@scope") and has_prefix(sheet, block.prelude))
    )
  }

  found
}

fn has_prefix(sheet: Stylesheet, prelude: Run) -> Bool {
  for piece in prelude.first..prelude.end {
    if not sheet.has_at(piece, ":") { continue }

    name = sheet.name_at(piece + 1)
    if name.starts_with("-") and not name.starts_with("--") { return true }
  }

  false
}
