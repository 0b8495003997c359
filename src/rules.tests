// Runs the whole command on a drawn site, and judges what it leaves by the rules in NOTES.md.
import server/scenarios { read_file, run_command, write_file }
import ./main
import ./site { Amount, Drawn, Site }

// The program rounds CIELAB to thousandths, and contrast to millionths.
const lab_rounding = 0.002
const contrast_rounding = 0.000_002

fn rounding_of(amount: Amount) -> F64 {
  if amount is :color(_) { lab_rounding } else { 0.0 }
}

fn Site.write_files(self) {
  write_file("tokens.json", @token_file())
  for file in 0..3 {
    write_file("{file}.css", @css(file, List.filled(@uses.size, none)))
  }
}

// The token that each use has in the files.
fn Site.read_choices(self) -> List<Size?> {
  files = List.filled_by(3, file => read_file("{file}.css") else panic("it's there"))
  List.filled_by(@uses.size, n => {
    use = @uses[n]
    line = files[use.file].lines()[@uses[..n].count(earlier => earlier.file == use.file)]
    positions = List.filled_by(@tokens.size, token => Size(token))
    positions.find_where(token => line[use.before.size..].starts_with(@word(n, token)))
  })
}

// How far a token is from a use, if it's of the right purpose and kind.
fn Site.distance(self, use: Size, token: Size) -> F64? {
  if @tokens[token].purpose != @uses[use].purpose { return none }
  @uses[use].amount.distance(@tokens[token].amount)
}

// A token that's on the very edge counts only if `benefit` is 1, and not if it's -1.
fn Site.suits(self, use: Size, token: Size, benefit: F64) -> Bool {
  amount = @uses[use].amount
  @distance(use, token) is some(distance)
    and distance <= @limit(amount) + benefit * rounding_of(amount)
}

// Whether every pair holds after each save. `benefit` is as above.
fn Site.is_safe(self, chosen: [Size?], benefit: F64) -> Bool {
  before = @uses.map(use => use.amount)
  for last_saved in 0..3 {
    after = List.filled_by(@uses.size, n => {
      if chosen[n] is some(token) and @uses[n].file <= last_saved {
        @tokens[token].amount
      } else {
        before[n]
      }
    })

    for pair in @pairs {
      (was, now) = (pair.contrast(before), pair.contrast(after))
      if now != was and now < min(was, @threshold) - benefit * contrast_rounding { return false }
    }
  }

  true
}

// Whether `token` is surely nearer than `rival`, or else has the same distance and is listed first.
fn Site.is_preferred(self, use: Size, token: Size, rival: Size) -> Bool {
  (some(own), some(other)) = (@distance(use, token), @distance(use, rival)) else return false
  own < other - 2.0 * rounding_of(@uses[use].amount) or (own == other and token < rival)
}

test "each value gets the nearest safe token for its purpose, and nothing else changes" (
  drawn: Drawn,
) with scenarios {
  site = Site.of(drawn)
  scenarios.run(main.main, autostart: false, () => {
    site.write_files()
    expect run_command("apply tokens.json 0.css 1.css 2.css").exit_code == 0

    chosen = site.read_choices()
    for file in 0..3 { expect read_file("{file}.css") == site.css(file, chosen) }
    expect site.is_safe(chosen, 1.0)

    for use, choice in chosen {
      expect choice is not some(token) or site.suits(use, token, 1.0)

      for other in 0..site.tokens.size {
        is_better = site.suits(use, other, -1.0)
          and (choice is not some(token) or site.is_preferred(use, other, token))
        var instead = copy chosen
        instead[use] = other
        expect not (is_better and site.is_safe(instead, -1.0))
      }
    }
  })
}
