// Runs the whole command on a drawn site, and judges what it leaves by the rules in NOTES.md.
import server/scenarios { read_file, run_command, write_file }
import ./main
import ./site { Amount, Assignments, Drawn, Rgba, Site }

// The program rounds CIELAB to thousandths, and contrast to millionths.
const lab_rounding = 0.002
const contrast_rounding = 0.000_002

fn rounding_of(amount: Amount) -> F64 {
  if amount is :color(_) { lab_rounding } else { 0.0 }
}

fn Site.untouched(self) -> List<Size?> { List.filled(@uses.size, none) }

fn Site.write_files(self) {
  write_file("tokens.json", @token_file())
  for file in 0..3 { write_file("{file}.css", @css(file, @untouched())) }
}

// The token that each use has in the files.
fn Site.read_choices(self) -> List<Size?> {
  files = List.filled_by(3, file => read_file("{file}.css") else panic("it's there"))
  List.filled_by(@uses.size, n => {
    use = @uses[n]
    line = files[use.file].lines()[@uses[..n].count(earlier => earlier.file == use.file)]
    positions = List.filled_by(@tokens.size, token => Size(token))
    positions.find_where(token => line[use.before.size..].starts_with(@word(n, token)))
  })
}

// How far a token is from a use, if it's of the right purpose and kind.
fn Site.distance(self, use: Size, token: Size) -> F64? {
  if @tokens[token].purpose != @uses[use].purpose { return none }
  @uses[use].amount.distance(@tokens[token].amount)
}

// A token that's on the very edge counts only if `benefit` is 1, and not if it's -1.
fn Site.suits(self, use: Size, token: Size, benefit: F64) -> Bool {
  if @assigned(use) is some(own) { return token == own }

  amount = @uses[use].amount
  @distance(use, token) is some(distance)
    and distance <= @limit(amount) + benefit * rounding_of(amount)
}

// Whether every pair holds after each save. `benefit` is as above.
fn Site.is_safe(self, chosen: [Size?], benefit: F64) -> Bool {
  before = @uses.map(use => use.amount)
  for last_saved in 0..3 {
    after = List.filled_by(@uses.size, n => {
      if chosen[n] is some(token) and @uses[n].file <= last_saved {
        @tokens[token].amount
      } else {
        before[n]
      }
    })

    for pair in @pairs {
      (was, now) = (pair.contrast(before), pair.contrast(after))
      if now != was and now < min(was, @threshold) - benefit * contrast_rounding { return false }
    }

    if @faint_pairs.any(pair => pair.contrast(after) < 1.5 - benefit * contrast_rounding) {
      return false
    }
  }

  true
}

// Whether `token` is surely nearer than `rival`, or else ties with it and is listed first. Two
// different places in CIELAB only tie if they do once they're rounded, which this can't tell.
fn Site.is_preferred(self, use: Size, token: Size, rival: Size) -> Bool {
  (some(own), some(other)) = (@distance(use, token), @distance(use, rival)) else return false
  is_exact = match (@tokens[token].amount, @tokens[rival].amount) {
    (:color(a), :color(b)) => (a.red, a.green, a.blue) == (b.red, b.green, b.blue)
    else => true
  }

  own < other - 2.0 * rounding_of(@uses[use].amount)
    or (is_exact and own == other and token < rival)
}

test "each value gets the nearest safe token for its purpose, and nothing else changes" (
  drawn: Drawn,
  assignments: Assignments,
) with scenarios {
  site = Site.of(drawn, assignments[..each(0, assignments.size)])
  scenarios.run(main.main, autostart: false, () => {
    site.write_files()
    expect run_command("apply tokens.json 0.css 1.css 2.css").exit_code == 0

    chosen = site.read_choices()
    for file in 0..3 { expect read_file("{file}.css") == site.css(file, chosen) }
    expect site.is_safe(chosen, 1.0)

    // Nothing stands in the way of assignments that are safe together.
    assigned = List.filled_by(site.uses.size, use => site.assigned(use))
    if site.is_safe(assigned, -1.0) {
      for use, own in assigned { expect own is none or chosen[use] == own }
    }

    for use, choice in chosen {
      expect choice is not some(token) or site.suits(use, token, 1.0)

      for other in 0..site.tokens.size {
        is_better = site.suits(use, other, -1.0)
          and (choice is not some(token) or site.is_preferred(use, other, token))
        var instead = copy chosen
        instead[use] = other
        expect not (is_better and site.is_safe(instead, -1.0))
      }
    }
  })
}

// The lines under one of the report's titles, without their indent.
fn section(report: Str, title: Str) -> List<Text> {
  lines = report.lines()
  start = lines.find("{title}:") else return []
  rest = lines[start + 1..]
  rest[..rest.find("") else rest.size].map(line => "{line.trim()}")
}

fn read_amount(css: Str) -> Amount {
  if css.strip_suffix("px") is some(number) { return :size(number.to_float() else panic("{css}")) }

  channels =
    "{css[1..]}ff".bytes.chunks(2).map(pair => Int(pair.parse_digits(16) else panic("{css}")))
  :color(Rgba { red: channels[0], green: channels[1], blue: channels[2], alpha: channels[3] })
}

// A token that the report suggests, the uses that it says that it's close to, and those it lists.
data Suggestion { purpose: Text, amount: Amount, count: Int, listed: List<(Text, Amount)> = [] }

fn read_suggestions(report: Str) -> List<Suggestion> {
  var all = List<Suggestion>()
  for line in section(report, "Missing from the palette") {
    if line.split('"').list()
        is ["\{", "name", _, _, _, "purpose", _, purpose, _, "value", _, css, "}"] {
      all.push(Suggestion { purpose, amount: read_amount(css), count: 0 })
      continue
    }

    edit suggestion = all[all.size - 1]
    match line.words().list() {
      ["is", "close", "to", count, ..] => suggestion.count = count.to_int() else panic("{line}")
      [css, "at", ..] => for place in line.words().list()[2..] {
        suggestion.listed.push(("{place.trim_suffix(",")}", read_amount(css)))
      }
      else => panic("{line}")
    }
  }

  all
}

test "the report lists each value once, under what became of it" (
  drawn: Drawn,
  assignments: Assignments,
) with scenarios {
  site = Site.of(drawn, assignments[..each(0, assignments.size)])
  scenarios.run(main.main, autostart: false, () => {
    site.write_files()
    dry_report = run_command("apply --dry-run tokens.json 0.css 1.css 2.css").stdout
    for file in 0..3 {
      expect read_file("{file}.css") == site.css(file, site.untouched())
    }

    report = run_command("apply tokens.json 0.css 1.css 2.css").stdout
    expect dry_report == report.replace("Replaced", "Would replace")

    chosen = site.read_choices()
    (replaced, kept) = (section(report, "Replaced"), section(report, "Kept to protect contrast"))
    suggestions = read_suggestions(report)
    missing =
      suggestions.flat_map(each => each.listed.map(entry => (copy entry, copy each.purpose)))
    expect replaced.size + kept.size + missing.size == site.uses.size
    expect report.lines().last()
      == "Replaced {replaced.size.with_noun("value", "values")}. Kept for contrast: {kept.size}. "
        + "No close token: {missing.size}. Skipped: 0."

    for n, use in site.uses {
      tokens = List.filled_by(site.tokens.size, token => Size(token))
      quoted = "{use.place} {use.written}"
      if chosen[n] is some(token) {
        expect replaced.any(line => {
          line.starts_with("{quoted} -> {site.word(n, token)}, ")
            and line.ends_with(", as assigned") == (site.assigned(n) is not none)
        })
      } else if missing.has(((use.place, use.amount), use.purpose)) {
        expect not tokens.any(token => site.suits(n, token, -1.0))
      } else {
        named = tokens.first_where(token => {
          kept.any(line => line.starts_with("{quoted}: --{site.tokens[token].name} would take"))
        })

        expect named is some(nearest)
          and site.suits(n, nearest, 1.0)
          and not tokens.any(
            token => site.suits(n, token, -1.0) and site.is_preferred(n, token, nearest)
          )
      }
    }

    // A suggestion is the most used value of its group, and is close enough to all the others.
    for Suggestion { amount, count, listed, .. } in suggestions {
      expect count == listed.size
      for (_, member) in listed {
        expect listed.count(each => each.1 == member) <= listed.count(each => each.1 == amount)
        expect member.distance(amount) is some(distance)
          and distance <= site.limit(member) + rounding_of(member)
      }
    }
  })
}
