import icons { Icon }
import widgets/shortcuts
import widgets/tabs
import widgets/tooltips
import ./commands { run }
import ./game
import ./motion
import ./rules/paper { Format }
import ./views/board { Board }
import ./views/bound { BookBench }
import ./views/chooser { NumberField, SheetList }
import ./views/face { Shading }
import ./views/lore { Lore }
import ./views/printout { Printout, Proofs }
import ./views/spellbook { Spellbook }
import ./views/table { FoldingBench }
import ./views/tray { Tray }

// The last fold is seen through before the book appears.
live shown_book = if motion.playing is none { game.book } else { none }

view Page() {
  var listener = shortcuts.Listener()

  <div
    on.keydown={
      if event.in_text_field { return }
      if @listener.press(event, commands.keys) is some(order) {
        run(order)
      } else if commands.order_for(event) is some(order) {
        run(order)
      }
    }
  >
    <Workshop/>
    <Printout/>
    <Shading/>
  </div>
}

view Workshop() {
  <div class="workshop dark">
    <header class="masthead">
      <h1>"The Spellbook’s Loose Sheet"</h1>
      <div class="extras">
        <a href="#lore">"How to play"</a>
        <button class="ghost small" on.click={run(:print_puzzle)}>
          <Icon name={icons.printer}/>"Print the puzzle"
        </button>
      </div>
      <SizeTabs/>
    </header>
    <main>
      <tabs.Panel id="sizes" class="desk" class.bound={@shown_book is not none}>
        <Spellbook/>
        <SheetBench/>
        if @shown_book is none { <FoldingBench/> } else { <BookBench key={game.sheet_id}/> }
      </tabs.Panel>
      <Lore/>
    </main>
    <tooltips.Tooltips/>
  </div>
}

view SizeTabs() {
  <tabs.Tabs
    id="sizes"
    aria-label="Size of sheet"
    items={Format.all}
    selected={game.format}
    on.select={run(:choose_format(value))}
  >
    view label(format) {
      <span>{format.title}</span>
      <small>
        if game.ever_bound.has(format) { <span role="img" aria-label="bound">"★ "</span> }
        "{format.page_count()} pages"
      </small>
    }
  </tabs.Tabs>
}

view SheetBench() {
  blanks = game.sheet.blank_count()

  <section class="bench">
    <header>
      <div class="sheet-name">
        <h2>
          "{game.format.title} no. {game.number} "
          if blanks > 0 {
            <small id="to-go">"{blanks.with_noun("page", "pages")} to place"</small>
          }
        </h2>
        <NumberField/>
      </div>
      <div class="sheet-actions">
        <SheetList/>
        <button class="ghost small" on.click={run(:start_over)}>"Start over"</button>
        <button class="ghost small" on.click={run(:deal_another)}>"Another sheet"</button>
      </div>
    </header>
    if @shown_book is some(book) {
      <Proofs book={book}/>
    } else {
      <Board/>
      <Tray/>
    }
  </section>
}
