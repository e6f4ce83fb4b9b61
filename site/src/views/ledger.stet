// What the folds have done: which panels meet, and how the closed book reads.
import ../commands { run }
import ../game
import ../rules/book { Book }
import ../rules/meetings { Step, step_from }
import ../rules/packet { Move }
import ../rules/paper { Panel }
import ../words

// `eyed` is a fold that the player is thinking of making.
pub view Ledger(eyed: Move?) {
  <div class="ledger">
    if game.reading is some(book) {
      <Reading book={book}/>
    } else if eyed is some(fold) {
      <Meetings
        title="This fold would press together"
        step={step_from(game.sheet, game.packet, fold)}
      />
    } else if game.steps.last_where(step => step.move != :turn_over) is some(step) {
      <Meetings title="Your last fold pressed together" step={step}/>
    } else {
      <p>
        "Each arrow lifts the part that it shows in gold. Try any, at any time, to see which panels meet."
      </p>
    }
  </div>
}

view Meetings(title: Str, step: Step) {
  <p>{title}</p>
  <ul class="meetings">
    for at, meeting in step.meetings key at {
      <li class={meeting.fit.name}>
        "{short_name(meeting.a)} · {short_name(meeting.b)}"
        match meeting.fit {
          :right => " ✓"
          :wrong => " ✗"
          :unknown => ""
        }
      </li>
    }
  </ul>
}

fn short_name(panel: Panel) -> Text {
  if game.sheet.page_on(panel) is some(page) { "{page}" } else { game.format.name_of(panel) }
}

view Reading(book: Book) {
  <p>"Folded like this, each page falls on"</p>
  <ol class="reading">
    for page in 1..=book.format.page_count() {
      panel = book.panel_of(page)
      <li>
        <button
          class="plain"
          class.right={game.sheet.agrees_with(book, panel)}
          class.wrong={game.sheet.contradicts(book, panel)}
          aria-label={words.where_page_falls(game.sheet, book, page)}
          on.click={run(:choose_panel(panel))}
        >
          <b>"{page}"</b>
          <small>{book.format.name_of(panel)}</small>
        </button>
      </li>
    }
  </ol>
}
