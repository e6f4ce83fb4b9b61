// The sizes of sheet, and the names for places on one.

// These are the printers' names for a sheet that folds into 4, 6, 8, 12 and 16 leaves.
pub table Format | title: Str    | columns: Int | rows: Int {
  quarto         | "Quarto"      | 2            | 2
  sexto          | "Sexto"       | 2            | 3
  octavo         | "Octavo"      | 4            | 2
  duodecimo      | "Duodecimo"   | 4            | 3
  sextodecimo    | "Sextodecimo" | 4            | 4
}

pub type Side = front | back
pub type Way = upright | upside_down

// A piece of paper between the creases. It's counted from the top left corner of the front.
pub data Leaf { column: Int, row: Int }

// One side of a leaf, which holds one page.
pub data Panel { leaf: Leaf, side: Side }

pub fn Side.other(self) -> Side {
  if self == :front { :back } else { :front }
}

pub fn Way.turned(self) -> Way {
  if self == :upright { :upside_down } else { :upright }
}

// The columns are stitched together in pairs, and each pair becomes two leaves joined at the spine.
pub fn Leaf.stitched_to(self) -> Leaf {
  Leaf { column: if @column % 2 == 0 { @column + 1 } else { @column - 1 }, row: @row }
}

pub fn Panel.behind(self) -> Panel {
  claim result.leaf == @leaf and result.side != @side

  Panel { leaf: @leaf, side: @side.other() }
}

pub fn Panel.stitched_to(self) -> Panel { Panel { leaf: @leaf.stitched_to(), side: @side } }

pub fn Format.leaf_count(self) -> Int { @columns * @rows }
pub fn Format.page_count(self) -> Int { 2 * @leaf_count() }

pub fn Format.has(self, leaf: Leaf) -> Bool {
  0 <= leaf.column < @columns and 0 <= leaf.row < @rows
}

pub fn Format.leaves(self) -> List<Leaf> {
  claim result.size == @leaf_count()
  claim every leaf: Leaf { result.count(other => other == leaf) == Int(@has(leaf)) }

  List.filled_by(@leaf_count(), at => Leaf { column: at % @columns, row: at / @columns })
}

// The panel that someone sees in this column and row, when they look at one side. They see the back
// by turning the sheet over from left to right, so its columns run the other way.
pub fn Format.panel_at(self, side: Side, column: Int, row: Int) -> Panel {
  claim result.side == side and result.leaf.row == row and @column_of(result) == column

  Panel {
    leaf: Leaf { column: if side == :front { column } else { @columns - 1 - column }, row },
    side,
  }
}

// The column in which a panel is seen, by someone who's looking at its side.
pub fn Format.column_of(self, panel: Panel) -> Int {
  if panel.side == :front { panel.leaf.column } else { @columns - 1 - panel.leaf.column }
}

// One side's panels, in the order that they're read.
pub fn Format.panels_on(self, side: Side) -> List<Panel> {
  claim every panel: Panel {
    result.has(panel) == (panel.side == side and @has(panel.leaf))
  }

  leaves = @leaves()
  panels = leaves.map(seen => @panel_at(side, seen.column, seen.row))
  prove every panel: Panel {
    if panel.side == side and @has(panel.leaf) { panels.has(panel) }
  } by {
    prove leaves.has(Leaf { column: @column_of(panel), row: panel.leaf.row })
  }

  panels
}

pub fn Format.panels(self) -> List<Panel> {
  claim every panel: Panel { result.has(panel) == @has(panel.leaf) }

  @panels_on(:front) + @panels_on(:back)
}

// The leaves are lettered, so that the two sides of one are "front C" and "back C".
pub fn Format.letter_of(self, leaf: Leaf) -> Text {
  "{Char(u8('A' + leaf.row * @columns + leaf.column))}"
}

pub fn Format.name_of(self, panel: Panel) -> Text { "{panel.side.name} {@letter_of(panel.leaf)}" }

expect Format.all.map(format => format.page_count()) == [8, 12, 16, 24, 32]

expect Format.quarto.panels().map(panel => Format.quarto.name_of(panel))
  == ["front A", "front B", "front C", "front D", "back B", "back A", "back D", "back C"]
