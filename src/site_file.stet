// Reads the instructor's site file.
//
// Every site is refused for the mistakes that `read_draft` finds, even a record's copy of one. Only
// `parse` goes on to the checks in site_checks.
import ./drawing { Drawing, places_of }
import ./geometry { Cell, Direction, Pose, fine }
import ./ground { Ground }
import ./route { Count, Gear, Order, Route, Side }
import ./site { Errand, Flaw, Sign, Site, Vehicle }
import ./site_checks

// A mistake in the file, in words for the instructor. `line` is none if something is missing.
pub data Mistake { line: Int?, message: Text }

// A line at the margin, and the indented rows below it.
data Section {
  line: Int,
  keyword: Text,
  rest: Text,
  rows: List<Text> = [],
  row_lines: List<Int> = [],
}

fn Section.mistake(self, message: Str) -> Mistake { Mistake { line: @line, message } }

fn Section.mistake_in_row(self, row: Int, message: Str) -> Mistake {
  Mistake { line: @row_lines[row], message }
}

fn first_word(text: Str) -> (Text, Text) {
  word = text.words().first() else return ("", "")
  (word, text.trim().trim_prefix(word).trim())
}

fn sections_of(text: Str) -> List<Section> {
  var sections = List<Section>()
  for index, written in text.trim_prefix("\u{feff}").lines() {
    line = index + 1
    if written.is_blank() or written.trim().starts_with("//") { continue }

    if not written[0].is_space() {
      (keyword, rest) = first_word(written)
      if keyword is not "site" | "map" | "sign" | "errand" | "vehicle" | "route" {
        fail Mistake { line, message: "expected site, map, sign, errand, vehicle or route" }
      }

      sections.push(Section { line, keyword, rest })
    } else if edit sections.last() is some(section)
        and section.keyword is "map" | "vehicle" | "route" {
      section.rows.push(written.trim())
      section.row_lines.push(line)
    } else {
      fail Mistake { line, message: "only a map, a vehicle or a route has indented rows" }
    }
  }

  sections
}

fn with_keyword(sections: [Section], keyword: Str) -> List<Section> {
  sections.filter(section => section.keyword == keyword)
}

fn the_only(sections: [Section], what: Str) -> Section {
  if sections.get(1) is some(second) { fail second.mistake("there's more than one {what}") }
  sections.first() else fail Mistake { line: none, message: "there's no {what}" }
}

// Where the map has this symbol.
fn Section.place_of(self, symbol: u8) -> Cell {
  [cell] = places_of(@rows, symbol) else fail @mistake("the map needs exactly one {Char(symbol)}")
  cell
}

fn read_ground(map: Section) -> Ground {
  if map.rows.find_where(row => row.size != map.rows[0].size or not row.is_ascii()) is some(row) {
    fail map.mistake_in_row(row, "every row of the map has to be the same width, in plain ASCII")
  }

  Ground.parse(map.rows) catch e {
    fail map.mistake_in_row(e.cell.y, "the map may only have . = : # % @, capitals and 1 to 9")
  }
}

fn read_sign(section: Section, ground: Ground) -> Sign {
  (column, after) = first_word(section.rest)
  (row, text) = first_word(after)
  (some(x), some(y)) =
    (column.to_int(), row.to_int()) else fail section.mistake("expected sign COLUMN ROW TEXT")
  if ground.at(Cell { x, y }) is :outside { fail section.mistake("the sign is off the map") }
  Sign { cell: Cell { x, y }, text }
}

fn read_errand(section: Section, map: Section, reachable: Set<Cell>) -> Errand {
  (letter, task) = first_word(section.rest)
  if letter.size != 1 or letter[0] is not '@' | 'A'..='Z' or task.is_empty() {
    fail section.mistake("expected errand LETTER TASK")
  }

  spot = map.place_of(letter[0])
  if not reachable.has(spot) { fail section.mistake("nobody can walk to {letter} from @") }
  Errand { spot, task }
}

fn read_order(row: Str) -> Order? {
  words = row.words().list()
  count = try Count.of(try (try words.last()).to_int())
  match words {
    ["haul", _] => :haul(count)
    ["load", _] => :load(count)
    ["tip", _] => :tip(count)
    ["wait", _] => :wait(count)
    [gear, _] => :straight(try Gear.from_name(gear), count)
    [gear, side, _] => :turn(try Gear.from_name(gear), try Side.from_name(side), count)
    else => none
  }
}

fn Section.blocked_at(self, order: Size, ground: Ground, cell: Cell) -> Mistake {
  @mistake_in_row(
    order,
    "the vehicle can't drive on column {cell.x}, row {cell.y} ({ground.at(cell).name})",
  )
}

fn read_route(section: Section, ground: Ground, shape: Drawing, start: Cell) -> Route {
  facing = Direction.from_name(first_word(section.rest).1)
    else fail section.mistake("expected route NUMBER and north, east, south or west")
  var orders = List<Order>()
  for index, row in section.rows {
    orders.push(
      read_order(row) else fail section.mistake_in_row(
        index,
        "expected an order and a number from 1 to 999, such as reverse left 3",
      )
    )
  }

  Route.plan(ground, shape, Pose.at(start, facing.heading), orders) catch flaw {
    fail match flaw {
      :empty => section.mistake("the route has no orders")
      :blocked(index, cell) => section.blocked_at(index, ground, cell)
      :not_closed(end) => section.mistake(
        "the route has to end as it began, but ends at column {end.x / fine}, row {end.y / fine}, facing {geometry.compass(end.heading)}"
      )
    }
  }
}

// The vehicle's number, from the start of a vehicle's or a route's line.
fn Section.vehicle_number(self) -> u8 {
  (word, _) = first_word(@rest)
  if word.size != 1 or word[0] is not '1'..='9' {
    fail @mistake("expected a number from 1 to 9 after {@keyword}")
  }

  word[0]
}

// The vehicle and route sections that have each number, from the lowest number up.
fn by_vehicle(sections: [Section]) -> List<MapEntry<u8, List<Section>>> {
  var parts = Map<u8, List<Section>>()
  for section in sections {
    if section.keyword is "vehicle" | "route" {
      parts.get_or_insert(section.vehicle_number(), []).push(section)
    }
  }

  parts.entry_list().sorted_by(entry => entry.key)
}

// Also returns its route's section. `own` is all the sections that have this digit.
fn read_vehicle(digit: u8, own: [Section], map: Section, ground: Ground) -> (Vehicle, Section) {
  claim if succeeds { result.0.route.keeps_to_roads(ground) }

  number = Int(digit - '0')
  drawn = the_only(with_keyword(own, "vehicle"), "vehicle {number}")
  routed = the_only(with_keyword(own, "route"), "route {number}")
  (_, name) = first_word(drawn.rest)
  if name.is_empty() { fail drawn.mistake("expected vehicle NUMBER NAME") }
  shape = Drawing.parse(drawn.rows) catch flaw { fail drawn.mistake(flaw.message) }
  round = read_route(routed, ground, shape, map.place_of(digit))
  (Vehicle { number, name, drawing: shape, route: round }, routed)
}

// A site, and the sections that a flaw in it is blamed on. `routes` is in its vehicles' order.
data Draft { site: Site, routes: List<Section> = [], last_errand: Section }

fn Draft.blame(self, flaw: Flaw) -> Mistake {
  match flaw {
    // Of the two, it's the route with the higher number.
    :routes_meet(vehicle, other, cell) => @routes[max(vehicle, other)].mistake(
      "the route meets another at column {cell.x}, row {cell.y}"
    )
    :blocked(vehicle, order, cell) => @routes[vehicle].blocked_at(order, @site.ground, cell)
    :no_room_to_call_clear => @last_errand.mistake("the last errand leaves no room to call clear")
  }
}

// Everything but the vehicles.
fn read_layout(sections: [Section], name: Str, map: Section) -> Draft {
  land = read_ground(map)
  start = map.place_of('@')
  reachable = land.reachable_from(start)

  listed = with_keyword(sections, "errand")
  last_errand = listed.last() else fail Mistake { line: none, message: "there's no errand" }
  errands = listed.map(section => read_errand(section, map, reachable))
  signs = with_keyword(sections, "sign").map(section => read_sign(section, land))
  Draft { site: Site.new(name, land, start, errands, signs), last_errand }
}

fn read_draft(text: Str) -> Draft {
  sections = sections_of(text)
  name = the_only(with_keyword(sections, "site"), "site line").rest
  map = the_only(with_keyword(sections, "map"), "map")
  var draft = read_layout(sections, name, map)

  for parts in by_vehicle(sections) {
    (vehicle, routed) = read_vehicle(parts.key, parts.value, map, draft.site.ground)
    draft.routes.push(routed)
    draft.site.add_vehicle(vehicle) catch flaw { fail draft.blame(flaw) }
  }

  if draft.routes.is_empty() { fail Mistake { line: none, message: "there's no vehicle" } }
  draft
}

// Reads a record's copy of its site, which an earlier version may have accepted.
pub fn parse_recorded(text: Str) -> Site { read_draft(text).site }

pub fn parse(text: Str) -> Site {
  claim if succeeds { site_checks.has_room_to_call_clear(result) }

  draft = read_draft(text)
  site_checks.check(draft.site) catch flaw { fail draft.blame(flaw) }
  draft.site
}
