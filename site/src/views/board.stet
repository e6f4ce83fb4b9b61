// Both sides of the sheet, next to each other.
import ../commands { run }
import ../game
import ../hinting
import ../pen
import ../rules/paper { Format, Panel, Side }
import ../rules/sheet { Sheet }
import ./face { Face, panel_height, panel_width }

const margin = 6
const heading_height = 26
const gap = 26

fn side_width(format: Format) -> Int { format.columns * panel_width }

fn left_of(format: Format, side: Side) -> Int {
  if side == :front { margin } else { margin + side_width(format) + gap }
}

fn corner_of(format: Format, panel: Panel) -> (Int, Int) {
  (
    left_of(format, panel.side) + format.column_of(panel) * panel_width,
    heading_height + panel.leaf.row * panel_height,
  )
}

pub view Board() {
  format = game.format
  width = 2 * (margin + side_width(format)) + gap
  height = heading_height + format.rows * panel_height + margin

  <svg
    class="board"
    key={format}
    viewBox="0 0 {width} {height}"
    role="group"
    aria-label="The sheet"
  >
    for side in Side.all {
      <text class="heading" x={left_of(format, side) + side_width(format) / 2} y="16">
        if side == :front { "Front" } else { "Back" }
      </text>
    }
    for panel in format.panels() key format.name_of(panel) { <Square panel={panel}/> }
    for panel in format.panels().filter(has_slip) key format.name_of(panel) {
      <Frame class="frame slip" panel={panel}/>
    }
    <Frame class="frame behind" panel={pen.cursor.behind()}/>
    <Frame class="frame cursor" panel={pen.cursor}/>
    if hinting.hint is some(:mistake(panel)) { <Frame class="frame hinted" panel={panel}/> }
    if hinting.hint is some(hint) and hint.pair() is some((from, to)) {
      <Thread from={from} to={to}/>
    }
  </svg>
}

view Square(panel: Panel) {
  (x, y) = corner_of(game.format, panel)

  <g
    class="square"
    id={id_of(game.format, panel)}
    transform="translate({x} {y})"
    role="button"
    tabindex={if panel == pen.cursor { 0 } else { -1 }}
    aria-label={describe(game.sheet, panel)}
    aria-current={if panel == pen.cursor { "true" } else { "false" }}
    on.click={run(:choose_panel(panel))}
    on.keydown={press(event)}
  >
    <Face sheet={game.sheet} panel={panel} pencilled={game.pencil.on(panel)?.page}/>
    if panel == pen.cursor and pen.first_digit is some(digit) {
      <rect class="blotter" x="8" y="38" width="74" height="52" rx="6"/>
      <text class="typing" x="45" y="79">"{digit}_"</text>
    }
  </g>
}

// A frame round a panel.
view Frame(panel: Panel, ...rect) {
  (x, y) = corner_of(game.format, panel)
  <rect x={x + 2} y={y + 2} width={panel_width - 4} height={panel_height - 4} rx="5" .../>
}

// A thread that sags between two panels that have to meet.
view Thread(from: Panel, to: Panel) {
  ((x1, y1), (x2, y2)) = (knot_on(from), knot_on(to))
  (bend_x, bend_y) = if x1 == x2 {
    (x1 + panel_width, (y1 + y2) / 2)
  } else {
    ((x1 + x2) / 2, max(y1, y2) + 56)
  }

  <g class="thread">
    <Frame class="frame hinted" panel={from}/>
    <Frame class="frame hinted" panel={to}/>
    <path pathLength="1" d="M{x1} {y1}Q{bend_x} {bend_y} {x2} {y2}"/>
    <circle class="from" cx={x1} cy={y1} r="5"/>
    <circle class="to" cx={x2} cy={y2} r="5"/>
  </g>
}

fn knot_on(panel: Panel) -> (Int, Int) {
  (x, y) = corner_of(game.format, panel)
  (x + panel_width / 2, y + panel_height - 11)
}

fn press(key: KeyEvent) {
  match key.key {
    "ArrowLeft" => step(-1, 0)
    "ArrowRight" => step(1, 0)
    "ArrowUp" => step(0, -1)
    "ArrowDown" => step(0, 1)
    "Enter" => step(0, 0)
    " " => run(:turn)
    else => return
  }

  key.prevent_default()
}

// The arrows go straight across from the front to the back, and wrap round at the edges.
fn step(across: Int, down: Int) {
  format = game.format
  from = format.column_of(pen.cursor) + if pen.cursor.side == :back { format.columns } else { 0 }
  to = (from + across).floor_mod(2 * format.columns)
  side: Side = if to < format.columns { :front } else { :back }
  panel =
    format.panel_at(side, to % format.columns, (pen.cursor.leaf.row + down).floor_mod(format.rows))
  run(:choose_panel(panel))
  Window.focus(id_of(format, panel))
  Window.scroll_into_view(id_of(format, panel))
}

// Gives the keys to the sheet. A bound one has no panels to choose, so its proofs take them.
pub fn focus_sheet() {
  if game.book is none {
    Window.focus(id_of(game.format, pen.cursor))
  } else {
    Window.focus("proofs")
  }
}

fn has_slip(panel: Panel) -> Bool { game.slips.any(slip => slip.panel == panel) }

fn id_of(format: Format, panel: Panel) -> HtmlName {
  "panel-{panel.side.name}-{format.letter_of(panel.leaf)}"
}

// What a screen reader says, such as "front B: page 5, printed, moon seal".
fn describe(sheet: Sheet, panel: Panel) -> Text {
  (content, way) = match (sheet.page_on(panel), game.pencil.on(panel)) {
    (some(page), _) => ("page {page}", sheet.way_of(panel))
    (_, some(it)) => ("pencilled {it.page}", some(sheet.puzzle.way_by_hats(panel)))
    else => ("blank", sheet.way_of(panel))
  }

  var parts: List<Text> = [content]
  if sheet.is_printed(panel) { parts.push("printed") }
  if way == :upside_down { parts.push("upside down") }
  if sheet.puzzle.seal_on(panel) is some(seal) { parts.push("{seal.name} seal") }
  if has_slip(panel) { parts.push("breaks a rule") }
  "{sheet.format().name_of(panel)}: {parts.join(", ")}"
}
