// Draws the town from above, with the visitor and her footprints. It can be read without color.
import unicode
import extra/tui { Color, Frame, Style }
import ./geometry { Heading, Spot }
import ./town { Building, Town }
import ./visit { Visit }

// The size of a block on the screen, in cells.
pub data Scale { columns: Size, rows: Size }

// This just fits "panadería" above its translation.
pub const smallest = Scale { columns: 9, rows: 2 }

const street_columns = 3
const street_rows = 1

fn Scale.left_of(self, x: Int) -> Int { x / 2 * @columns + (x + 1) / 2 * street_columns }
fn Scale.top_of(self, y: Int) -> Int { y / 2 * @rows + (y + 1) / 2 * street_rows }

pub fn Scale.map_columns(self) -> Size { @left_of(town.width) }
pub fn Scale.map_rows(self) -> Size { @top_of(town.height) }

data Area { left: Int, top: Int, columns: Int, rows: Int }

fn Scale.area_of(self, spot: Spot) -> Area {
  (left, top) = (@left_of(spot.x), @top_of(spot.y))
  Area { left, top, columns: @left_of(spot.x + 1) - left, rows: @top_of(spot.y + 1) - top }
}

const road = Style { color: :numbered(244), background: :numbered(236) }
const garden = Style { color: :numbered(71), background: :numbered(22) }
const visitor = Style { color: :numbered(231), background: :numbered(162), bold: true }

table paint(building: Building) -> Color {
  :bakery              => :numbered(220)
  :bank or :station    => :numbered(152)
  :cafe                => :numbered(180)
  :church or :museum   => :numbered(187)
  :hotel or :school    => :numbered(146)
  :market or :pharmacy => :numbered(181)
  :park                => :numbered(114)
}

pub table arrow(heading: Heading) -> Str {
  :north => "▲"
  :east  => "►"
  :south => "▼"
  :west  => "◄"
}

pub fn draw(edit frame: Frame, visit: Visit, scale: Scale) {
  for spot in town.all_spots() {
    area = scale.area_of(spot)
    match visit.streets.at(spot) {
      :street | :light => draw_street(edit frame, area, visit, spot)
      :building(building) => draw_building(edit frame, area, building)
      :houses | :countryside => fill(edit frame, area, " ♣".repeat(area.columns / 2), garden)
    }
  }
}

fn fill(edit frame: Frame, area: Area, pattern: Str, style: Style) {
  for row in 0..area.rows {
    frame.put(area.left, area.top + row, unicode.pad_end(pattern, area.columns), style)
  }
}

fn put_centered(edit frame: Frame, area: Area, text: Str, style: Style, rows_down: Int = 0) {
  column = area.left + (area.columns - text.char_count()) / 2
  frame.put(column, area.top + (area.rows - 1) / 2 + rows_down, text, style)
}

fn draw_building(edit frame: Frame, area: Area, building: Building) {
  style = Style { color: :numbered(16), background: paint(building) }
  fill(edit frame, area, "", style)
  sign: Text = if building is :bakery { unicode.upper(building.spanish) } else { building.spanish }
  put_centered(edit frame, area, sign, Style { ..style, bold: true })
  put_centered(
    edit frame,
    area,
    building.english,
    Style { ..style, color: :numbered(238), italic: true },
    rows_down: 1,
  )
}

fn draw_street(edit frame: Frame, area: Area, visit: Visit, spot: Spot) {
  is_walked = visit.footprints.has(spot)
  style = if is_walked { Style { ..road, color: :numbered(212) } } else { road }
  west = if leads(visit.streets, spot, :west) { "─" } else { " " }
  east = if leads(visit.streets, spot, :east) { "─" } else { " " }
  half = area.columns / 2
  fill(
    edit frame,
    area,
    "{west.repeat(half)}{junction(visit.streets, spot)}{east.repeat(half)}",
    style,
  )

  if spot == visit.pose.spot {
    put_centered(edit frame, area, " {arrow(visit.pose.heading)} ", visitor)
  } else if visit.streets.at(spot) is :light {
    put_centered(edit frame, area, "◉", Style { ..road, color: :numbered(46), bold: true })
  } else if is_walked and town.is_stretch(spot) {
    // A footprint on a corner would hide which streets meet there.
    put_centered(edit frame, area, "•", style)
  }
}

fn leads(streets: Town, spot: Spot, heading: Heading) -> Bool {
  streets.at(spot.moved(heading)).is_street()
}

// These are indexed by a bit for each heading that has a street, with north as the lowest.
const junctions: List<Char> = " ╵╶└╷│┌├╴┘─┴┐┤┬┼".char_list()

fn junction(streets: Town, spot: Spot) -> Char {
  junctions[
    Heading.all.filter(heading => leads(streets, spot, heading)).sum(heading => 1 << Int(heading))
  ]
}
