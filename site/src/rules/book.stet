// The book that a closed packet makes, once it's held with its spine on the left and trimmed.
import ./packet { Packet }
import ./paper { Format, Leaf, Panel, Way }

// A leaf's odd page: the panel that it's on, and which way up it has to be printed there.
pub data Recto { panel: Panel, way: Way }

// The leaves are listed from the front cover to the back.
pub type Book { pub readonly format: Format, pub readonly rectos: List<Recto> }
  claim @rectos.size == @format.leaf_count()
  claim every leaf: Leaf {
    @rectos.count(recto => recto.panel.leaf == leaf) == Int(@format.has(leaf))
  }

// What stops a packet from being a book, whatever is written on it.
pub type Flaw = still_open | spine_at_head | loose_leaves

// The spine is the edge where the last fold lies. A leaf only stays in after trimming if its
// stitching is on that edge, and joins it to the leaf that's as far from the back as it is from the
// front. The last fold itself needn't go through every leaf.
pub fn flaw_in(packet: Packet) -> Flaw? {
  if not packet.is_closed() { return :still_open }
  if packet.moves.last() is some(:fold(:top | :bottom, _)) { return :spine_at_head }
  leaves = packet.layers.map(layer => layer.face.leaf)
  if leaves.reversed() != leaves.map(leaf => leaf.stitched_to()) { return :loose_leaves }
  none
}

// A sound packet makes two books, since either of its outer panels can be the front cover.
pub fn books_from(packet: Packet) -> List<Book> {
  claim result.size == if flaw_in(packet) is none { 2 } else { 0 }
  claim every book in result { book.format == packet.format }

  if flaw_in(packet) is not none { return [] }

  // If the spine lies on the right, the reader swings the packet round, which stands it on its
  // head.
  is_swung = packet.moves.last() is some(:fold(:right, _))
  rectos = packet.layers.map(layer => Recto {
    panel: layer.face,
    way: if is_swung { layer.way.turned() } else { layer.way },
  })

  book = Book { format: packet.format, rectos }
  [book, book.flipped()]
}

// The same packet turned head over heels, which keeps its spine on the left.
fn Book.flipped(self) -> Book {
  claim result.format == @format

  rectos =
    @rectos.reversed().map(recto => Recto { panel: recto.panel.behind(), way: recto.way.turned() })
  Book { format: @format, rectos }
}

pub fn Book.panel_of(self, page: Int) -> Panel {
  require 1 <= page <= @format.page_count()

  panel = @rectos[(page - 1) / 2].panel
  if page % 2 == 1 { panel } else { panel.behind() }
}

pub fn Book.page_on(self, panel: Panel) -> Int {
  require @format.has(panel.leaf)

  at = @place_of(panel.leaf)
  if @rectos[at].panel == panel { 2 * at + 1 } else { 2 * at + 2 }
}

pub fn Book.way_of(self, leaf: Leaf) -> Way {
  require @format.has(leaf)

  @rectos[@place_of(leaf)].way
}

fn Book.place_of(self, leaf: Leaf) -> Int {
  require @format.has(leaf)
  claim 0 <= result < @rectos.size
  claim every at, recto in @rectos { (recto.panel.leaf == leaf) == (at == result) }

  @rectos.find_where(recto => recto.panel.leaf == leaf) else panic("every leaf is in the book")
}

// The page on the other side of the same leaf.
pub fn page_behind(page: Int) -> Int {
  if page % 2 == 1 { page + 1 } else { page - 1 }
}

// The page that a reader sees beside this one. For a cover, that's just outside the book.
pub fn page_facing(page: Int) -> Int {
  if page % 2 == 0 { page + 1 } else { page - 1 }
}

// Whether a reader sees these two pages side by side, as 2 and 3 are.
pub fn are_facing(a: Int, b: Int) -> Bool {
  claim result == ((a % 2 == 0 and b == a + 1) or (b % 2 == 0 and a == b + 1))

  min(a, b) % 2 == 0 and max(a, b) - 1 == min(a, b)
}

// Each page is on exactly one panel of the sheet, and each panel has exactly one page.
pub proof fn every_page_appears_once(book: Book, page: Int, panel: Panel) {
  require 1 <= page <= book.format.page_count(), book.format.has(panel.leaf)
  claim book.format.has(book.panel_of(page).leaf)
  claim 1 <= book.page_on(panel) <= book.format.page_count()
  claim (book.page_on(panel) == page) == (book.panel_of(page) == panel)
}

// The two sides of a leaf are 1 and 2, or 3 and 4, and so on.
pub proof fn leaves_are_consecutive(book: Book, leaf: Leaf) {
  require book.format.has(leaf)

  spec front = book.page_on(Panel { leaf, side: :front })
  spec back = book.page_on(Panel { leaf, side: :back })
  claim max(front, back) == min(front, back) + 1 and min(front, back) % 2 == 1
}
