// Cuts CSS into pieces, as CSS Syntax 3 does. It works on bytes, so any encoding that extends ASCII
// comes through unharmed.

pub type Kind =
  | word     // an identifier
  | at_word  // @media
  | hash     // #fff
  | number   // with its unit, if it has one
  | string
  | address   // all of an unquoted url(…)
  | function  // a name and its opening parenthesis
  | open
  | close
  | symbol  // any other byte

// Spaces and comments aren't pieces. `next` is the position of the piece after this one, or, if
// this one opens a bracket, of the piece after the one that closes it.
pub data Piece { kind: Kind, start: Size, end: Size, next: Size, follows_space: Bool }

pub table Fault    | message: Str {
  not_text         | "this isn't CSS text, since it has a zero byte"
  unclosed_comment | "this comment is never closed"
  unclosed_string  | "this string is never closed"
  unclosed_address | "this url( is never closed"
  unclosed_bracket | "this bracket is never closed"
  stray_bracket    | "this bracket doesn't match the one that's open"
}

pub data Malformed { fault: Fault, offset: Size }

const spaces = ascii_set(" \t\r\n\u{c}")
const digits = ascii_set("0123456789")
const byte_order_mark = "\u{feff}"

// A browser guesses its way past a stylesheet that's cut short or unbalanced. That's no basis for
// an edit, so this fails.
pub fn split(source: [u8]) -> List<Piece> {
  if source.find(0) is some(offset) { fail Malformed { fault: :not_text, offset } }

  var pieces = List<Piece>(), unclosed = List<Size>(), follows_space = false
  var at: Size = if source.starts_with(byte_order_mark) { byte_order_mark.size } else { 0 }
  while at < source.size {
    if spaces.has(source[at]) {
      at = source.skip(at, spaces)
      follows_space = true
      continue
    }

    if source[at..].starts_with("/*") {
      at = comment_end(source, at)
      continue
    }

    (kind, end) = scan(source, at)
    pieces.push(Piece { kind, start: at, end, next: pieces.size + 1, follows_space })
    if kind is :open | :function { unclosed.push(pieces.size - 1) }
    if kind is :close {
      opener = unclosed.pop() else fail Malformed { fault: :stray_bracket, offset: at }
      if not is_pair(source[pieces[opener].end - 1], source[at]) {
        fail Malformed { fault: :stray_bracket, offset: at }
      }

      pieces[opener].next = pieces.size
    }

    at = end
    follows_space = false
  }

  if unclosed.last() is some(opener) {
    fail Malformed { fault: :unclosed_bracket, offset: pieces[opener].start }
  }

  pieces
}

fn is_pair(open: u8, close: u8) -> Bool { (open, close) is ('(', ')') | ('[', ']') | ('{', '}') }

// Returns the kind of the piece that starts at `at`, and where it ends.
fn scan(source: [u8], at: Size) -> (Kind, Size) {
  if number_end(source, at) is some(end) { return (:number, unit_end(source, end)) }

  match source[at] {
    '"' | '\'' => (:string, string_end(source, at))
    '#' => (:hash, name_end(source, at + 1))
    '@' => (:at_word, name_end(source, at + 1))
    '(' | '[' | '{' => (:open, at + 1)
    ')' | ']' | '}' => (:close, at + 1)
    else => scan_name(source, at)
  }
}

fn scan_name(source: [u8], at: Size) -> (Kind, Size) {
  end = name_end(source, at)
  if end == at { return (:symbol, at + 1) }
  if source.get(end) != '(' { return (:word, end) }

  is_quoted = source.get(source.skip(end + 1, spaces)) is some('"' | '\'')
  if is_quoted or not source[at..end].equals_no_case_ascii("url") { return (:function, end + 1) }

  (:address, address_end(source, at))
}

pub fn is_name_byte(byte: u8) -> Bool {
  byte is 'a'..='z' | 'A'..='Z' | '0'..='9' | '-' | '_' | 0x80..=0xff
}

fn name_end(source: [u8], from: Size) -> Size {
  var at = from
  while source.get(at) is some(byte) {
    if byte == '\\' {
      at = escape_end(source, at)
    } else if is_name_byte(byte) {
      at += 1
    } else {
      break
    }
  }

  at
}

// An escape is a backslash and either one character, or up to six hex digits and one space.
fn escape_end(source: [u8], backslash: Size) -> Size {
  var at = backslash + 1
  while at <= backslash + 6 and source.get(at)?.to_digit(16) is not none { at += 1 }

  if source[at..].starts_with("\r\n") { return at + 2 }
  byte = source.get(at) else return at
  if at == backslash + 1 or spaces.has(byte) { at + 1 } else { at }
}

// The characters that a name, or the inside of a string, stands for. A byte that isn't UTF-8 is
// taken for Latin-1, so that two such names stay apart.
pub fn unescape(written: [u8]) -> Text {
  var text = "", at: Size = 0
  while at < written.size {
    if written[at] == '\\' and at + 1 < written.size {
      end = escape_end(written, at)
      at += 1
      if written[at..end].trim().parse_digits(16) is some(code) {
        text.push_char(Char.of(u32(code)) else '\u{fffd}')
        at = end
        continue
      }
    }

    (char, size) = written.decode_char(at) else (Char(written[at]), 1)
    text.push_char(char)
    at += size
  }

  text
}

// Returns none unless a number starts at `from`.
fn number_end(source: [u8], from: Size) -> Size? {
  first_digit = after_sign(source, from)
  var at = source.skip(first_digit, digits)
  if source.get(at) == '.' and is_digit_at(source, at + 1) { at = source.skip(at + 1, digits) }
  if at == first_digit { return none }

  if source.get(at) is some('e' | 'E') and is_digit_at(source, after_sign(source, at + 1)) {
    at = source.skip(after_sign(source, at + 1), digits)
  }

  at
}

// In "0-8px", the minus starts another number and not a unit.
fn unit_end(source: [u8], from: Size) -> Size {
  if source.get(from) == '%' { return from + 1 }
  if number_end(source, from) is none { name_end(source, from) } else { from }
}

fn after_sign(source: [u8], at: Size) -> Size {
  if source.get(at) is some('+' | '-') { at + 1 } else { at }
}

fn is_digit_at(source: [u8], at: Size) -> Bool { source.get(at) is some('0'..='9') }

fn comment_end(source: [u8], start: Size) -> Size {
  size = source[start + 2..].find_bytes("*/")
    else fail Malformed { fault: :unclosed_comment, offset: start }
  start + size + 4
}

fn string_end(source: [u8], start: Size) -> Size {
  var at = start + 1
  while source.get(at) is some(byte) and byte is not '\n' | '\r' | 0x0c {
    if byte == source[start] { return at + 1 }
    at = if byte == '\\' { escape_end(source, at) } else { at + 1 }
  }

  fail Malformed { fault: :unclosed_string, offset: start }
}

fn address_end(source: [u8], start: Size) -> Size {
  var at = start
  while source.get(at) is some(byte) {
    if byte == ')' { return at + 1 }
    at = if byte == '\\' { escape_end(source, at) } else { at + 1 }
  }

  fail Malformed { fault: :unclosed_address, offset: start }
}
