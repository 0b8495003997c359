fn shown(source: Str) -> Text {
  pieces = split(source) catch e { return "{e.fault.name} at {e.offset}" }
  pieces.map(piece => "{piece.kind.name}<{source[piece.start..piece.end]}>").join(" ")
}

test "each kind of piece" {
  expect shown("@media a#b:f(-1.5e2px)")
    == "at_word<@media> word<a> hash<#b> symbol<:> function<f(> number<-1.5e2px> close<)>"
  expect shown("1em.5px+50% -x") == "number<1em> number<.5px> number<+50%> word<-x>"
  expect shown("0-.5px 1px-2px") == "number<0> number<-.5px> number<1px-2px>"
  expect shown("\u{feff}é /* red */ b") == "word<é> word<b>"
}

test "strings, addresses and escapes hide their punctuation" {
  expect shown(`"a\";/*" 'b'`) == `string<"a\";/*"> string<'b'>`
  expect shown("'a\\\r\nb'") == "string<'a\\\r\nb'>"
  expect shown(`URL(a/*;#fff\))`) == `address<URL(a/*;#fff\))>`
  expect shown(`url( ")" )`) == `function<url(> string<")"> close<)>`
  expect shown(`a\{b \31 0 #fff\9`) == `word<a\{b> word<\31 0> hash<#fff\9>`
}

test "an opening bracket knows where it closes" {
  expect split("f(a [b]) c").map(piece => piece.next) == [6, 2, 5, 4, 5, 6, 7]
}

test "a comment isn't a space" {
  expect split("a/**/b c").map(piece => piece.follows_space) == [false, false, true]
}

test "what's cut short or unbalanced is refused" {
  expect shown("a /*/") == "unclosed_comment at 2"
  expect shown("a 'b\n'") == "unclosed_string at 2"
  expect shown("'b\\") == "unclosed_string at 0"
  expect shown("url(a") == "unclosed_address at 0"
  expect shown("a \{ b") == "unclosed_bracket at 2"
  expect shown("a }") == "stray_bracket at 2"
  expect shown("(]") == "stray_bracket at 1"
  expect shown("a\0") == "not_text at 1"
}

test "pieces are in order, and none is empty" (choices: List<u8>) {
  alphabet = "\\\"'/*()\{}url#@1.e+- \r\n"
  source = choices.map(choice => alphabet[Int(choice) % alphabet.size])
  var done = 0
  for piece in split(source) catch _ { return } {
    expect done <= piece.start < piece.end <= source.size
    done = piece.end
  }
}
