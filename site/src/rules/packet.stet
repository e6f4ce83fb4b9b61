// Folding. A packet is the sheet as it lies on the table, after any number of moves.
import ./paper { Format, Leaf, Panel, Way }

pub type Edge = left | right | top | bottom

// A fold lifts this many columns or rows at one edge, through every layer, and lays them on the
// rest. It's always the smaller part that's lifted. Together with turning the packet over, that
// gives every fold along a crease, whether toward the folder or away.
pub type Move = turn_over | fold(edge: Edge, depth: Int)

// A place on the table, counted from the packet's top left corner.
pub data Cell { column: Int, row: Int }

// A leaf as it lies now. `face` is its side that's up, and `way` is how its print is turned.
pub data Layer { face: Panel, way: Way, cell: Cell }

// The layers are listed from the top down, so those in any one cell are a pile.
pub type Packet {
  pub readonly format: Format,
  pub readonly columns: Int,
  pub readonly rows: Int,
  pub readonly layers: List<Layer>,
  pub readonly moves: List<Move>,
}
  // However it's folded, no leaf is lost and none is doubled.
  claim @layers.size == @format.leaf_count()
  claim every leaf: Leaf { copies(@layers, leaf) == Int(@format.has(leaf)) }

pub spec fn copies(layers: [Layer], leaf: Leaf) -> Int {
  layers.count(layer => layer.face.leaf == leaf)
}

pub fn Packet.new(format: Format) -> Packet {
  claim result.format == format

  layers = format.leaves().map(leaf => Layer {
    face: Panel { leaf, side: :front },
    way: :upright,
    cell: Cell { column: leaf.column, row: leaf.row },
  })

  Packet { format, columns: format.columns, rows: format.rows, layers, moves: [] }
}

// Makes each of these moves that can be made, starting from a flat sheet.
pub fn folded(format: Format, moves: [Move]) -> Packet {
  claim result.format == format

  var packet = Packet(format)
  for move in moves { packet = packet.after(move) }
  packet
}

pub fn Edge.is_side(self) -> Bool { self is :left | :right }

pub fn Packet.is_closed(self) -> Bool { @columns == 1 and @rows == 1 }

pub fn Packet.allows(self, move: Move) -> Bool {
  match move {
    :turn_over => not @is_closed()
    :fold(edge, depth) => 1 <= depth <= @length_from(edge) / 2
  }
}

// Every fold that can be made now.
pub fn Packet.folds(self) -> List<Move> {
  Edge.all.flat_map(edge => List.filled_by(@length_from(edge) / 2, at => Move.fold(edge, at + 1)))
}

// The packet after a move. One that isn't allowed changes nothing.
pub fn Packet.after(take self, move: Move) -> Packet {
  claim result.format == @format

  if not @allows(move) { return self }
  lifted = @layers.filter(layer => @lifts(move, layer.cell))
  resting = @layers.filter(layer => not @lifts(move, layer.cell))

  // What's lifted comes down on top, with its bottom layer uppermost.
  above = lifted.reversed().map(layer => @flipped(move, layer))
  below = resting.map(layer => Layer { ..layer, cell: @cell_after(move, layer.cell) })
  prove every leaf: Leaf { copies(above + below, leaf) == copies(@layers, leaf) } by {
    prove copies(above, leaf) == copies(lifted.reversed(), leaf)
    prove copies(lifted.reversed(), leaf) == copies(lifted, leaf)
    prove copies(below, leaf) == copies(resting, leaf)
    prove copies(lifted, leaf) + copies(resting, leaf) == copies(@layers, leaf)
  }

  (columns, rows) = @size_after(move)
  Packet { format: @format, columns, rows, layers: above + below, moves: @moves + [move] }
}

pub fn Packet.lifts(self, move: Move, cell: Cell) -> Bool {
  match move {
    :turn_over => true
    :fold(:left, depth) => cell.column < depth
    :fold(:right, depth) => cell.column >= @columns - depth
    :fold(:top, depth) => cell.row < depth
    :fold(:bottom, depth) => cell.row >= @rows - depth
  }
}

pub fn Packet.cells(self) -> List<Cell> {
  List.filled_by(@columns * @rows, at => Cell { column: at % @columns, row: at / @columns })
}

pub fn Packet.pile(self, cell: Cell) -> List<Layer> { @layers.filter(layer => layer.cell == cell) }

pub fn Packet.top_of(self, cell: Cell) -> Layer {
  @layers.first_where(layer => layer.cell == cell) else panic("every cell has a layer")
}

pub fn Packet.bottom_of(self, cell: Cell) -> Layer {
  @layers.last_where(layer => layer.cell == cell) else panic("every cell has a layer")
}

// The pairs of panels that a fold would press together, face to face.
pub fn Packet.meetings(self, move: Move) -> List<(Panel, Panel)> {
  if move == :turn_over { return [] }
  @cells()
    .filter(cell => @lifts(move, cell))
    .map(cell => (@top_of(cell).face, @top_of(@mirrored(move, cell)).face))
}

// A fold that has been made, and the pairs of panels that it pressed together. Folds are numbered
// from 1, and turning over isn't one.
pub data Fold { number: Int, pairs: List<(Panel, Panel)> }

pub fn Packet.folds_made(self) -> List<Fold> {
  var folds = List<Fold>(), so_far = Packet(@format)
  for move in @moves {
    if move != :turn_over {
      folds.push(Fold { number: folds.size + 1, pairs: so_far.meetings(move) })
    }

    so_far = so_far.after(move)
  }

  folds
}

fn Packet.length_from(self, edge: Edge) -> Int {
  if edge.is_side() { @columns } else { @rows }
}

pub fn Packet.size_after(self, move: Move) -> (Int, Int) {
  :fold(edge, depth) = move else return (@columns, @rows)
  if edge.is_side() { (@columns - depth, @rows) } else { (@columns, @rows - depth) }
}

// A lifted layer shows its other side. One that goes over a level crease also stands on its head.
pub fn Packet.flipped(self, move: Move, layer: Layer) -> Layer {
  claim result.face == layer.face.behind()

  Layer {
    face: layer.face.behind(),
    way: if move is :fold(:top | :bottom, _) { layer.way.turned() } else { layer.way },
    cell: @cell_after(move, @mirrored(move, layer.cell)),
  }
}

// The cell that's opposite this one, across the line that the move turns about.
fn Packet.mirrored(self, move: Move, cell: Cell) -> Cell {
  match move {
    :turn_over => Cell { ..cell, column: @columns - 1 - cell.column }
    :fold(:left, depth) => Cell { ..cell, column: 2 * depth - 1 - cell.column }
    :fold(:right, depth) => Cell { ..cell, column: 2 * (@columns - depth) - 1 - cell.column }
    :fold(:top, depth) => Cell { ..cell, row: 2 * depth - 1 - cell.row }
    :fold(:bottom, depth) => Cell { ..cell, row: 2 * (@rows - depth) - 1 - cell.row }
  }
}

// A fold at the left or the top moves the corner that cells are counted from.
fn Packet.cell_after(self, move: Move, cell: Cell) -> Cell {
  match move {
    :fold(:left, depth) => Cell { ..cell, column: cell.column - depth }
    :fold(:top, depth) => Cell { ..cell, row: cell.row - depth }
    else => cell
  }
}
