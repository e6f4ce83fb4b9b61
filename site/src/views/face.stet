// One panel of the sheet, as it looks while the puzzle is being solved.
import icons { Icon }
import ../rules/paper { Panel, Way }
import ../rules/puzzle { Seal }
import ../rules/sheet { Sheet }

// Every drawing of a panel is this size, in its own units.
pub const panel_width = 90
pub const panel_height = 120

table wax_color(seal: Seal) -> Literal {
  :moon  => "#5b4bb0"
  :flame => "#c2561a"
  :leaf  => "#3d7d3a"
}

// The transform that turns a panel's drawing about its middle.
pub fn rotation(way: Way) -> Text {
  "rotate({if way == :upright { 0 } else { 180 }} {panel_width / 2} {panel_height / 2})"
}

pub view Face(sheet: Sheet, panel: Panel, pencilled: Int? = none) {
  format = sheet.format()
  is_stitched_on_right = format.column_of(panel) % 2 == 0

  <rect class="paper {panel.side.name}" width={panel_width} height={panel_height}/>
  <rect class="shade" width={panel_width} height={panel_height}/>
  <path class="stitches" d="M{if is_stitched_on_right { panel_width } else { 0 }} 9v105"/>
  <text class="letter" x={if is_stitched_on_right { 11 } else { panel_width - 11 }} y="19">
    {format.letter_of(panel.leaf)}
  </text>
  if sheet.way_of(panel) is some(way) {
    <g class="ink" class.upside-down={way == :upside_down}>
      <g transform="translate(45 29)" class.printed={sheet.puzzle.printed_way(panel) is not none}>
        <Hat/>
      </g>
      if sheet.page_on(panel) is some(page) {
        <g key={page} class="numeral" class.printed={sheet.is_printed(panel)}>
          <text class="page" x="45" y="79">"{page}"</text>
          <path d="M30 87h30"/>
        </g>
      }
    </g>
  }

  // An upside-down 6 looks like a 9, so such a page has its number in the corner too.
  corner = if is_stitched_on_right { panel_width - 14 } else { 14 }

  if sheet.way_of(panel) == :upside_down and sheet.page_on(panel) is some(page) {
    <text class="gloss" x={corner} y="112">"{page}"</text>
  }
  if pencilled is some(page) {
    way = sheet.puzzle.way_by_hats(panel)
    <g class="pencil" transform={rotation(way)}>
      if sheet.way_of(panel) is none { <g transform="translate(45 29)"><Hat/></g> }
      <circle cx="45" cy="68" r="23"/>
      <text x="45" y="78">"{page}"</text>
    </g>
    if way == :upside_down {
      <text class="pencil-gloss" x={corner} y="112">"{page}"</text>
    }
  }
  if sheet.puzzle.seal_on(panel) is some(seal) {
    <g transform="translate({if is_stitched_on_right { 16 } else { panel_width - 16 }} 104)">
      <Wax seal={seal}/>
    </g>
  }
}

// The shading that makes each panel look creased. The page draws this once, for all of them.
pub view Shading() {
  <svg class="sr-only" aria-hidden="true">
    <radialGradient id="creased" cx="0.45" cy="0.42" r="0.8">
      <stop offset="0.45" stop-color="#8a5a1c" stop-opacity="0"/>
      <stop offset="1" stop-color="#8a5a1c" stop-opacity="0.26"/>
    </radialGradient>
  </svg>
}

// A hat points to the top of its page.
pub view Hat() {
  <path class="hat" d="M-13 8q13 6 26 0l-6-2Q4-3 3-12Q-5-5-7 6z"/>
}

pub view Wax(seal: Seal) {
  drawing = match seal {
    :moon => icons.moon
    :flame => icons.flame
    :leaf => icons.leaf
  }

  <g class="wax" data-seal={seal.name}>
    <circle r="11.5" fill={wax_color(seal)} stroke={wax_color(seal)}/>
    <Icon name={drawing} x="-7.5" y="-7.5" width="15" height="15"/>
  </g>
}
