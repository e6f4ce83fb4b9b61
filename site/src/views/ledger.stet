// What the folds have done: which panels meet, and how the closed book reads.
import ../commands { run }
import ../game
import ../rules/book { Book }
import ../rules/meetings { meetings_of }
import ../rules/packet { Move }
import ../rules/paper { Panel }
import ../words

// `eyed` is a fold that the player is thinking of making.
pub view Ledger(eyed: Move?) {
  <div class="ledger">
    if game.reading is some(book) {
      <Reading book={book}/>
    } else if eyed is some(fold) {
      <Meetings title="This fold would press together" pairs={game.packet.meetings(fold)}/>
    } else if game.folds_made.last() is some(fold) {
      <Meetings title="Your last fold pressed together" pairs={fold.pairs}/>
    } else {
      <p>
        "Each arrow lifts the part that it shows in gold. Try any, at any time, to see which panels meet."
      </p>
    }
  </div>
}

view Meetings(title: Str, pairs: [(Panel, Panel)]) {
  <p>{title}</p>
  <ul class="meetings">
    for at, meeting in meetings_of(game.sheet, pairs) key at {
      <li class={meeting.fit.name}>
        "{short_name(meeting.a)} · {short_name(meeting.b)}"
        match meeting.fit {
          :right => " ✓"
          :wrong => " ✗"
          :unknown => ""
        }
      </li>
    }
  </ul>
}

fn short_name(panel: Panel) -> Text {
  if game.sheet.page_on(panel) is some(page) { "{page}" } else { game.format.name_of(panel) }
}

view Reading(book: Book) {
  <p>"Folded like this, each page falls on"</p>
  <ol class="reading">
    for page in 1..=book.format.page_count() {
      panel = book.panel_of(page)
      <li>
        <button
          class="plain"
          class.right={game.sheet.agrees_with(book, panel)}
          class.wrong={game.sheet.contradicts(book, panel)}
          aria-label={words.where_page_falls(game.sheet, book, page)}
          on.click={run(:choose_panel(panel))}
        >
          <b>"{page}"</b>
          <small>{book.format.name_of(panel)}</small>
        </button>
      </li>
    }
  </ol>
}
