// The printed sheet, on the screen and on paper.
import ../game
import ../rules/book { Book }
import ../rules/paper { Side }
import ../rules/press { folding_guide, impose }
import ./face { Face, panel_height, panel_width, rotation }
import ./printed_page { PrintedPage }

// Both sides, as they'll be printed.
pub view Proofs(book: Book) {
  <div id="proofs" class="proofs" tabindex="-1">
    for side in Side.all {
      <figure>
        <figcaption>{side.name}</figcaption>
        <Forme side={side} book={book}/>
      </figure>
    }
  </div>
  <Directions book={book}/>
}

// This is all that's sent to a printer. Before the book is bound, it's the puzzle as it stands.
pub view Printout() {
  <div class="printout">
    for side in Side.all {
      <section class={side.name}>
        <Forme side={side} book={game.book}/>
        if side == :front and game.book is some(book) { <Directions book={book}/> }
      </section>
    }
  </div>
}

// One side of the sheet, which is what a printer calls a forme.
view Forme(side: Side, book: read Book?) {
  format = game.format
  (width, height) = (format.columns * panel_width, format.rows * panel_height)

  <svg
    class="forme"
    viewBox="0 0 {width} {height}"
    style.--shape={F64(width) / F64(height)}
    role="img"
    aria-label="The {side.name} of the printed sheet"
  >
    if book is some(bound) {
      for it in impose(bound, side) key it.page {
        <g class="impression" transform="{placement(it.column, it.row)} {rotation(it.way)}">
          <PrintedPage page={it.page}/>
        </g>
      }
    } else {
      for panel in format.panels_on(side) key format.name_of(panel) {
        <g transform={placement(format.column_of(panel), panel.leaf.row)}>
          <Face sheet={game.sheet} panel={panel}/>
        </g>
      }
    }
    for column in 1..format.columns {
      <path class="crease" d="M{column * panel_width} 0V{height}"/>
    }
    for row in 1..format.rows { <path class="crease" d="M0 {row * panel_height}H{width}"/> }
    <rect class="outline" width={width} height={height}/>
  </svg>
}

fn placement(column: Int, row: Int) -> Text {
  "translate({column * panel_width} {row * panel_height})"
}

view Directions(book: Book) {
  folds = folding_guide(book, game.steps).map(((even, odd)) => "{even} meets {odd}")

  <ol class="directions">
    <li>"Print on both sides of one sheet, flipping on the long edge. Cut round the outline."</li>
    <li class="folds">"Fold through every layer, so that page {folds.join(", then ")}."</li>
    <li>"Staple or sew through the last fold, and trim the other three edges."</li>
  </ol>
}
