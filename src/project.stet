// The stylesheets of one run, which are taken to style the same pages, and the tokens they can use.
import ./length { Length }
import ./literals { Found, InVariables, Span }
import ./palette { Palette }
import ./root_font
import ./selectors { Selector }
import ./stylesheet { Stylesheet }
import ./uses { Uses }
import ./variables { Variables }

pub data Project {
  sheets: List<Stylesheet>,
  selectors: List<List<List<Selector>>>,  // by stylesheet, and then by block
  rem: Length,
  found: Found,
  variables: Variables,
  clashes: Map<Text, Span>,
  palette: Palette,  // without the tokens that clash
}

pub fn Project.of(
  take sheets: List<Stylesheet>,
  given: Palette,
  edits_variables: Bool = false,
) -> Project {
  claim if succeeds { identical(result.sheets, old sheets) }

  // The plan gets the designer's own limits and tokens, in her order.
  claim if succeeds {
    result.palette.limits == given.limits
      and result.palette.tokens == given.tokens.filter(token => not result.clashes.has(token.name))
  }

  rem = given.rem else length.default_rem
  var lists = List<List<List<Selector>>>(), rem_varies = false
  for position, sheet in sheets {
    lists.push(selectors.of_blocks(sheet))
    if given.rem is none { root_font.require_default_rem(sheet, lists[position]) }
    rem_varies = rem_varies or root_font.makes_rem_vary(sheet, lists[position], rem)
  }

  in_variables: InVariables? = if edits_variables {
    InVariables {
      uses: Uses.of(sheets, lists, rem),
      token_names: Set.of(given.tokens.map(token => token.name)),
    }
  } else {
    none
  }

  var found = Found {}
  for position, sheet in sheets {
    found.add_sheet(position, sheet, lists[position], rem, rem_varies, in_variables)
  }

  clashes = variables.clashes(sheets, given.tokens, rem, rem_varies)
  palette = Palette { ..given, tokens: given.tokens.filter(token => not clashes.has(token.name)) }
  variables =
    Variables.of(sheets, given.tokens, rem, if edits_variables { found.positions() } else { none })
  Project { sheets, selectors: lists, rem, found, variables, clashes, palette }
}

pub fn Project.place(self, span: Span) -> Text { @sheets[span.sheet].place(span.start) }

pub fn Project.text(self, span: Span) -> Text {
  @sheets[span.sheet].source[span.start..span.end].utf8_lossy()
}
