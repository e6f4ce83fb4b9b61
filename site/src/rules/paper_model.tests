// A second account of folding, which shares no code with packet.stet or book.stet. It swings rigid
// pieces of paper about lines in space, and then looks at what a reader would see.
import ./book { Book }
import ./packet { Edge, Move }
import ./paper { Format, Leaf }

// A leaf in space. x runs right, y runs down the table and z runs up from it, and a leaf is 2 wide
// and 2 high. The last three are each 1 or -1, and say where the front's own x, y and z point.
data Piece { column: Int, row: Int, x: Int, y: Int, z: Int, right: Int, down: Int, out: Int }

// `spine` is the last crease: whether it runs from top to bottom, and where it is.
pub data Model { pieces: List<Piece>, spine: (Bool, Int) = (true, 0) }

pub fn flat_model(format: Format) -> Model {
  var pieces = List<Piece>()
  for row in 0..format.rows {
    for column in 0..format.columns {
      pieces.push(Piece {
        column,
        row,
        x: 2 * column + 1,
        y: 2 * row + 1,
        z: 0,
        right: 1,
        down: 1,
        out: 1,
      })
    }
  }

  Model { pieces }
}

fn Piece.along(self, is_upright: Bool) -> Int {
  if is_upright { @x } else { @y }
}

// Half a turn about a line that's at this height.
fn Piece.swung(self, is_upright: Bool, line: Int, height: Int) -> Piece {
  over = Piece { ..self, z: 2 * height - @z, out: -@out }
  if is_upright {
    Piece { ..over, x: 2 * line - @x, right: -@right }
  } else {
    Piece { ..over, y: 2 * line - @y, down: -@down }
  }
}

pub fn Model.extent(self, is_upright: Bool) -> (Int, Int) {
  places = @pieces.map(piece => piece.along(is_upright))
  ((places.min() else 0) - 1, (places.max() else 0) + 1)
}

// Swings all that's on one side of a line (-1 or 1) above the rest, or below it (1 or -1).
pub fn Model.creased(self, is_upright: Bool, line: Int, side: Int, toward: Int) -> Model {
  height = toward * ((@pieces.map(piece => toward * piece.z).max() else 0) + 1)
  pieces = @pieces.map(piece => {
    if (piece.along(is_upright) - line) * side > 0 {
      piece.swung(is_upright, line, height)
    } else {
      piece
    }
  })

  Model { pieces, spine: (is_upright, line) }
}

pub fn Model.turned(self, is_upright: Bool) -> Model {
  (is_spine_upright, line) = @spine
  Model {
    pieces: @pieces.map(piece => piece.swung(is_upright, 0, 0)),
    spine: (is_spine_upright, if is_upright == is_spine_upright { -line } else { line }),
  }
}

// Makes one of the table's moves.
pub fn Model.after(self, move: Move) -> Model {
  :fold(edge, depth) = move else return @turned(true)
  is_upright = edge is :left | :right
  (low, high) = @extent(is_upright)
  if edge is :left | :top {
    @creased(is_upright, low + 2 * depth, -1, 1)
  } else {
    @creased(is_upright, high - 2 * depth, 1, 1)
  }
}

// The folds that lift no more than half of the paper.
pub fn Model.folds(self) -> List<Move> {
  Edge.all.flat_map(edge => {
    (low, high) = @extent(edge is :left | :right)
    List.filled_by((high - low) / 4, at => Move.fold(edge, at + 1))
  })
}

// What a player can do next. Turning the paper over twice running takes the first turn back.
pub fn Model.moves_after(self, made: [Move]) -> List<Move> {
  folds = @folds()
  if folds.is_empty() or made.last() == :turn_over { folds } else { folds + [Move.turn_over] }
}

// For each leaf from the first: its column and row, whether its odd page is on the front of the
// sheet, and whether that's printed upright.
pub type Layout = List<(Int, Int, Bool, Bool)>

pub fn layout_of(book: Book) -> Layout {
  book.rectos.map(recto => {
    (
      recto.panel.leaf.column,
      recto.panel.leaf.row,
      recto.panel.side == :front,
      recto.way == :upright,
    )
  })
}

// What's read in each way of holding the paper that makes it a book.
pub fn Model.layouts(self) -> List<Layout> {
  holds = [self, @turned(true), @turned(false), @turned(true).turned(false)]
  holds.filter(held => held.is_book()).map(held => {
    held.pieces
      .sorted_by(piece => -piece.z)
      .map(it => (it.column, it.row, it.out == 1, it.down == 1))
  })
}

// It's one pile with the spine on its left, and a thread in the middle would go through every
// leaf's join with the leaf that was next to it there.
fn Model.is_book(self) -> Bool {
  ((left, right), (top, bottom)) = (@extent(true), @extent(false))
  if right - left != 2 or bottom - top != 2 or @spine != (true, left) { return false }
  pile = @pieces.sorted_by(piece => piece.z)
  for at, piece in pile {
    other = pile[pile.size - 1 - at]
    if other.row != piece.row or other.column != piece.column - piece.right { return false }
  }

  true
}

// Where the paper runs on from one leaf to its neighbor: their places in a shut pile, and whether
// that's on the edge where the last fold is.
data Join { low: Int, high: Int, is_at_spine: Bool }

fn Model.place_of(self, column: Int, row: Int) -> Int? {
  @pieces.sorted_by(piece => piece.z).find_where(it => it.column == column and it.row == row)
}

fn Model.joins(self) -> List<Join> {
  var joins = List<Join>()
  for at, piece in @pieces.sorted_by(piece => piece.z) {
    for (neighbor, edge) in [
      (@place_of(piece.column + 1, piece.row), (true, piece.x + piece.right)),
      (@place_of(piece.column, piece.row + 1), (false, piece.y + piece.down)),
    ] {
      other = neighbor else continue
      joins.push(Join { low: min(at, other), high: max(at, other), is_at_spine: edge == @spine })
    }
  }

  joins
}

// How many leaves a staple holds, if a shut pile is opened between two leaves and stapled through
// that crease. The other three edges are trimmed either before that or after it.
pub fn Model.leaves_stapled(self, between: (Leaf, Leaf), is_trimmed_first: Bool) -> Int {
  [low, high] = [between.0, between.1].filter_map(it => @place_of(it.column, it.row)).sorted()
    else panic("both are on the sheet")
  across = @joins().filter(join => join.low <= low and high <= join.high)
  opens = high == low + 1 and (is_trimmed_first or across.all(join => join.is_at_spine))
  if opens { 2 * across.count(join => join.is_at_spine) } else { 0 }
}
