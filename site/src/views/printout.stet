// The printed sheet, on the screen and on paper.
import ../game
import ../printing
import ../rules/book { Book }
import ../rules/paper { Side }
import ../rules/press { Job, folding_guide, impose, job_for, middle_pages }
import ./face { Face, panel_height, panel_width, rotation }
import ./printed_page { PrintedPage }

const how_to_print =
  "Print on both sides of one sheet, flipping on the long edge. Cut round the outline."

// Both sides, as they'll be printed.
pub view Proofs(book: Book) {
  <div id="proofs" class="proofs" tabindex="-1">
    for side in Side.all {
      <figure>
        <figcaption>{side.name}</figcaption>
        <Forme side={side} job={:booklet(book)}/>
      </figure>
    }
  </div>
  <Directions book={book}/>
}

// This is all that's sent to a printer.
pub view Printout() {
  live job = job_for(game.sheet, game.book, printing.is_as_dealt)

  <div class="printout">
    for side in Side.all {
      if @job is :booklet(book) {
        <section class={side.name}>
          <Forme side={side} job={@job}/>
          if side == :front { <Directions book={book}/> }
        </section>
      } else {
        <section class="puzzle {side.name}">
          <header>
            if side == :front { <Heading/> }
          </header>
          <Forme side={side} job={@job}/>
          if side == :front { <Aim/> } else { <Rules/> }
        </section>
      }
    }
  </div>
}

// One side of the sheet, which is what a printer calls a forme.
view Forme(side: Side, job: Job) {
  format = game.format
  (width, height) = (format.columns * panel_width, format.rows * panel_height)

  <svg
    class="forme"
    viewBox="0 0 {width} {height}"
    style.--shape={F64(width) / F64(height)}
    role="img"
    aria-label="The {side.name} of the printed sheet"
  >
    match job {
      :booklet(book) => for it in impose(book, side) key it.page {
        <g class="impression" transform="{placement(it.column, it.row)} {rotation(it.way)}">
          <PrintedPage page={it.page}/>
        </g>
      }
      :puzzle(sheet) => for panel in format.panels_on(side) key format.name_of(panel) {
        <g transform={placement(format.column_of(panel), panel.leaf.row)}>
          <Face sheet={sheet} panel={panel}/>
        </g>
      }
    }
    for column in 1..format.columns {
      <path class="crease" d="M{column * panel_width} 0V{height}"/>
    }
    for row in 1..format.rows { <path class="crease" d="M0 {row * panel_height}H{width}"/> }
    <rect class="outline" width={width} height={height}/>
  </svg>
}

fn placement(column: Int, row: Int) -> Text {
  "translate({column * panel_width} {row * panel_height})"
}

view Directions(book: Book) {
  folds = folding_guide(book, game.folds_made).map(((even, odd)) => "{even} meets {odd}")
  middle = middle_pages(book.format)

  <ol class="directions">
    <li>{how_to_print}</li>
    <li class="folds">"Fold through every layer, so that page {folds.join(", then ")}."</li>
    <li>
      "Trim the three edges other than the last fold. Then open the book at its middle, between "
      "pages {middle.0} and {middle.1}, and staple or sew through that crease."
    </li>
  </ol>
}

view Heading() {
  <h1><i>"The Spellbook’s Loose Sheet"</i>" · {game.format.title} no. {game.number}"</h1>
}

view Aim() {
  last = game.format.page_count()

  <ul class="words">
    <li><b>"To begin. "</b>"{how_to_print} Keep this strip, which has the rules on its back."</li>
    <li>
      <b>"The aim. "</b>
      "This sheet is a book of {last} pages, come unfolded. Give every panel on both sides its page "
      "number and its way up, using each number once. Then fold it along the lines into a book that "
      "would read from 1 to {last}, every page upright, if its edges were trimmed. "
      "A printed page that’s upside down has its number in the corner too."
    </li>
  </ul>
}

// These are the rules in lore.stet, cut down to fit under the tallest sheet on Letter paper.
view Rules() {
  <ul class="words">
    <li>
      <b>"Back to back. "</b>
      "Panels with the same letter are the two sides of a leaf: 1 and 2, 3 and 4, and so on."
    </li>
    <li>
      <b>"Stitched together. "</b>
      "Pages that share red stitches add up to {game.format.page_count() + 1}. "
      "With their hats on top, the odd one is on the right."
    </li>
    <li>
      <b>"Hats show the top. "</b>
      "A whole row stands one way up, on both sides. The next row stands the other way."
    </li>
    <li>
      <b>"Seals face each other. "</b>
      "Matching seals are on facing pages, which are an even page and the next."
    </li>
    <li>
      <b>"Folds settle the rest. "</b>
      "A fold goes through every layer, with no tucking in, and the panels that it presses together "
      "become facing pages. The last fold is the spine, along the stitches. Any folds that make the "
      "book will do."
    </li>
  </ul>
}
