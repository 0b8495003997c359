// Any stylesheet may be absent from a page, and then its rules hide nothing. This finds the ones to
// leave out so that a text color and its backgrounds show. It leaves out as few as it can, since a
// third stylesheet may be what reveals them, as with `background: none`.
import ./coats { Coats }
import ./contests { Contests }
import ./shortfalls { Limit }

// The positions of some stylesheets, in order and each once.
pub type Sheets = List<Size>

// Asks that a page have none of `absent`, and one of `holders` if there are any.
data Way { absent: Sheets, holders: Sheets = [] }

// One depth of one surface of one element: the ways for it to show a color, and to be seen through.
type Layer { opaque: List<Way> = [], translucent: List<Way> = [], gaps: List<Way> }

// Every element meets the page's own rules, so each outcome's layers are kept.
pub type Absences { layers: Map<Size, List<Layer>> = Map() }

pub fn Absences.new() -> Absences { Absences {} }

// What to leave out for each text color to show on each stack of backgrounds that it can. `texts`
// and `backgrounds` are outcomes, from the element outward.
pub fn Absences.of(
  edit self,
  all: Coats,
  contests: Contests,
  texts: [Size],
  backgrounds: [Size],
) -> Set<Sheets> {
  var found = Set<Sheets>()
  outcomes = texts + backgrounds
  if are_in_one_sheet(contests, outcomes) { return found }

  for outcome in outcomes {
    if not @layers.has(outcome) { @layers[outcome] = layers_of(all, contests, outcome) }
  }

  beneath = @in_order(backgrounds)
  Pages {}.look_outward(@in_order(texts), showing => {
    showing.look_down(edit found, beneath, Limit.translucent.most)
  })

  found.retain(absent => not absent.is_empty())
  found
}

fn are_in_one_sheet(contests: Contests, outcomes: [Size]) -> Bool {
  sheet = contests.sheet_of(contests.contenders(outcomes[0])[0])
  outcomes.all(outcome => contests.contenders(outcome).all(entry => {
    coat = contests.coat_of(entry)
    coat.sheet == sheet and coat.films.all(film => film.relies_on.is_empty())
  }))
}

fn Absences.in_order(self, outcomes: [Size]) -> List<read Layer> {
  var all = List<read Layer>()
  for outcome in outcomes {
    for layer in @layers[outcome] { all.push(layer) }
  }

  all
}

// An outcome's layers, from the top down.
fn layers_of(all: Coats, contests: Contests, outcome: Size) -> List<Layer> {
  entries = contests.contenders(outcome)
  covering = entries.filter(entry => contests.can_hide(entry))
  without_any = Way { absent: sheets_of(contests, covering) }
  depth = entries.map(entry => contests.coat_of(entry).films.size).max() else panic("it has one")
  var layers = List.filled(depth, Layer { gaps: [without_any] })
  for entry in entries {
    coat = contests.coat_of(entry)
    stronger = sheets_of(contests, entries.filter(rival => contests.beats(rival, entry)))
    for at, edit layer in layers {
      film = coat.films.get(at) else {
        add_way(edit layer.gaps, stronger, coat.sheet)
        continue
      }

      is_opaque = film.paints.all(paint => all.is_opaque(paint))
      edit showing = if is_opaque { layer.opaque } else { layer.translucent }
      add_way(edit showing, stronger, coat.sheet)
      if film.is_see_through { add_way(edit layer.gaps, stronger, coat.sheet) }
      for sheets in film.relies_on {
        add_way(edit layer.gaps, union(stronger, sheets), coat.sheet)
      }
    }
  }

  layers
}

fn sheets_of(contests: Contests, entries: [Size]) -> Sheets {
  var sheets = entries.map(entry => contests.coat_of(entry).sheet)
  sheets.dedup()
  sheets
}

// Rules that tie share a way, so that a hundred stylesheets that each color the body make just one.
fn add_way(edit ways: List<Way>, absent: Sheets, holder: Size) {
  match ways.find_where(way => way.absent == absent and not way.holders.is_empty()) {
    some(at) => _ = ways[at].holders.push_unique(holder)
    none => ways.push(Way { absent, holders: [holder] })
  }
}

// The pages that go one of the ways in each demand. Each of them lacks all of one of `least`, which
// has at most one member unless it isn't known how some rules rank.
data Pages { demands: List<[Way]> = [], least: List<Sheets> = [[]] }

fn Pages.look_outward(self, texts: [read Layer], visit: fn(Pages)) {
  layer = texts.first() else return
  for ways in [layer.opaque[..], layer.translucent[..]] {
    for way in ways.chunks(1) {
      if @going(way) is some(showing) { visit(showing) }
    }
  }

  if @going(layer.gaps) is some(clear) { clear.look_outward(texts[1..], visit) }
}

fn Pages.look_down(
  self,
  edit found: Set<Sheets>,
  backgrounds: [read Layer],
  translucent_left: Int,
) {
  found.extend(@least)
  if backgrounds.is_empty() or translucent_left < 0 { return }

  (layer, beneath) = (backgrounds[0], backgrounds[1..])
  for way in layer.opaque.chunks(1) {
    if @going(way) is some(showing) { found.extend(showing.least) }
  }

  for way in layer.translucent.chunks(1) {
    if @going(way) is some(showing) { showing.look_down(edit found, beneath, translucent_left - 1) }
  }

  if @going(layer.gaps) is some(clear) { clear.look_down(edit found, beneath, translucent_left) }
}

// Those that also go one of these ways, if there are any.
fn Pages.going(self, ways: [Way]) -> Pages? {
  demands = @demands + [ways]
  var least = List<Sheets>()
  for absent in @least { meet(edit least, demands, absent) }
  if least.is_empty() { none } else { Pages { demands, least } }
}

// Adds the least that has to be left out, beyond `absent`, to meet the demands.
fn meet(edit least: List<Sheets>, demands: [[Way]], absent: Sheets) {
  if least.any(known => has_all(absent, known)) { return }

  unmet = demands.find_last_where(ways => not ways.any(way => way.is_taken(absent))) else {
    least.retain(known => not has_all(known, absent))
    return least.push(absent)
  }

  var tried = List<Sheets>()
  for more in demands[unmet].filter_map(way => way.beyond(absent)).sorted_by(each => each.size) {
    if tried.any(fewer => has_all(more, fewer)) { continue }
    meet(edit least, demands, more)
    tried.push(more)
  }
}

fn Way.is_taken(self, absent: Sheets) -> Bool { has_all(absent, @absent) and @is_open(absent) }

fn Way.is_open(self, absent: Sheets) -> Bool {
  @holders.is_empty() or not has_all(absent, @holders)
}

// All that's absent once a page goes this way, if it can.
fn Way.beyond(self, absent: Sheets) -> Sheets? {
  if not @is_open(absent) { return none }

  more = union(absent, @absent)
  if @is_open(more) { more } else { none }
}

fn union(one: Sheets, other: Sheets) -> Sheets {
  var both = one + other
  both.sort()
  both.dedup()
  both
}

pub fn has_all(sheets: [Size], wanted: [Size]) -> Bool {
  wanted.size <= sheets.size
    and wanted.all(sheet => sheets.get(sheets.partition_point(each => each < sheet)) == sheet)
}
