// Both sides of the sheet, next to each other.
import ../game
import ../rules/paper { Format, Panel, Side }
import ../rules/sheet { Sheet }
import ./face { Face, panel_height, panel_width, seal_on }

const margin = 6
const heading_height = 26
const gap = 26

fn side_width(format: Format) -> Int { format.columns * panel_width }

fn left_of(format: Format, side: Side) -> Int {
  if side == :front { margin } else { margin + side_width(format) + gap }
}

fn corner_of(format: Format, panel: Panel) -> (Int, Int) {
  (
    left_of(format, panel.side) + format.column_of(panel) * panel_width,
    heading_height + panel.leaf.row * panel_height,
  )
}

pub view Board() {
  format = game.format
  width = 2 * (margin + side_width(format)) + gap
  height = heading_height + format.rows * panel_height + margin

  <svg
    class="board"
    key={format}
    viewBox="0 0 {width} {height}"
    role="group"
    aria-label="The sheet"
  >
    for side in Side.all {
      <text class="heading" x={left_of(format, side) + side_width(format) / 2} y="16">
        if side == :front { "Front" } else { "Back" }
      </text>
    }
    for panel in format.panels() key format.name_of(panel) { <Square panel={panel}/> }
  </svg>
}

view Square(panel: Panel) {
  (x, y) = corner_of(game.format, panel)

  <g
    class="square"
    id={id_of(game.format, panel)}
    transform="translate({x} {y})"
    role="img"
    aria-label={describe(game.sheet, panel)}
  >
    <Face sheet={game.sheet} panel={panel}/>
  </g>
}

fn id_of(format: Format, panel: Panel) -> HtmlName {
  "panel-{panel.side.name}-{format.letter_of(panel.leaf)}"
}

// What a screen reader says, such as "front B: page 5, printed, moon seal".
fn describe(sheet: Sheet, panel: Panel) -> Text {
  var parts: List<Text> = [if sheet.page_on(panel) is some(page) { "page {page}" } else { "blank" }]
  if sheet.is_printed(panel) { parts.push("printed") }
  if sheet.way_of(panel) == :upside_down { parts.push("upside down") }
  if seal_on(sheet, panel) is some(seal) { parts.push("{seal.name} seal") }
  "{sheet.format().name_of(panel)}: {parts.join(", ")}"
}
