// Draws the city and its borders as lines of text.
import ./census { Census }
import ./city { Party }
import ./forecast { Outlook }
import ./grid { Block, side }
import ./pairs { Pairs }
import ./wards { Layout, Ward, ward_name }

const cell_width = 7

// The piece that joins lines going up (1), down (2), left (4) and right (8).
const junctions: List<Char> = " ╵╷│╴┘┐┤╶└┌├─┴┬┼".char_list()

pub fn signed(number: Int) -> Text {
  if number > 0 { "+{number}" } else { "{number}" }
}

// Each block shows its ward and the viewer's lead there. Paired wards share one outline. The lines
// of `panel` go on the right.
pub fn draw(outlook: Outlook, viewer: Party, layout: Layout, pairs: Pairs, panel: [Text]) -> Text {
  labels = grid.all_blocks.map(block => {
    signed(outlook.city.blocks[block].lead(viewer)).pad_start(3) + arrow(outlook, viewer, block)
  })

  draw_labeled(labels, layout, pairs, panel)
}

// The same, with each block's households in place of a lead.
pub fn draw_census(census: Census, layout: Layout, pairs: Pairs, panel: [Text]) -> Text {
  draw_labeled(census.households.map(count => "{count} ".pad_start(4)), layout, pairs, panel)
}

// Each block's label takes four columns.
fn draw_labeled(labels: [Text], layout: Layout, pairs: Pairs, panel: [Text]) -> Text {
  outlines = Outlines { layout, pairs }
  var heading = "   "
  for column in 0..side { heading.add("   {grid.column_name(column)}    ") }

  var lines: List<Text> = [heading, outlines.line_above(0)]
  for row in 0..side {
    var line = "{row + 1} │"
    for column in 0..side {
      block = grid.block_at(row, column) else panic("it's on the grid")
      line.add(" {ward_name(layout.ward_of[block])}{labels[block]} ")
      line.add(if outlines.has_wall_left_of(row, column + 1) { "│" } else { " " })
    }

    lines.push(line)
    lines.push(outlines.line_above(row + 1))
  }

  for i, text in panel { lines[i].add("  {text}") }
  lines.map(line => "{line.trim_end()}\n").join("")
}

// Shows which way the viewer's lead in a block will go overnight.
fn arrow(outlook: Outlook, viewer: Party, block: Block) -> Str {
  trend = outlook.trends.first_where(each => each.from == block or each.to == block) else return " "
  if (trend.to == block) == (trend.party == viewer) { "↑" } else { "↓" }
}

type Outlines { layout: Layout, pairs: Pairs }

// Names the ward or the pair that a place is in, or is none outside the city.
fn Outlines.area(self, row: Int, column: Int) -> Ward? {
  ward = @layout.ward_of[try grid.block_at(row, column)]
  min(ward, @pairs.partner[ward])
}

fn Outlines.has_wall_left_of(self, row: Int, column: Int) -> Bool {
  @area(row, column - 1) != @area(row, column)
}

fn Outlines.has_wall_above(self, row: Int, column: Int) -> Bool {
  @area(row - 1, column) != @area(row, column)
}

fn Outlines.line_above(self, row: Int) -> Text {
  var line = "  "
  for column in 0..=side {
    var arms = 0
    if @has_wall_left_of(row - 1, column) { arms += 1 }
    if @has_wall_left_of(row, column) { arms += 2 }
    if @has_wall_above(row, column - 1) { arms += 4 }
    if @has_wall_above(row, column) { arms += 8 }
    line.push_char(junctions[arms])
    if column < side {
      line.add((if @has_wall_above(row, column) { "─" } else { " " }).repeat(cell_width))
    }
  }

  line
}
