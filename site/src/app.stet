import widgets/shortcuts
import widgets/tabs
import widgets/tooltips
import ./commands { run }
import ./game
import ./motion
import ./rules/paper { Format }
import ./views/board { Board }
import ./views/bound { BookBench }
import ./views/face { Shading }
import ./views/spellbook { Spellbook }
import ./views/table { FoldingBench }
import ./views/tray { Tray }

// The last fold is seen through before the book appears.
live shows_book = game.book is not none and motion.playing is none

view Page() {
  var listener = shortcuts.Listener()

  <div
    class="workshop dark"
    on.keydown={
      if @listener.press(event, commands.keys) is some(order) {
        run(order)
      } else if commands.order_for(event) is some(order) {
        run(order)
      }
    }
  >
    <header class="masthead">
      <h1>"The Spellbook’s Loose Sheet"</h1>
      <Shelf/>
    </header>
    <main>
      <tabs.Panel id="shelf" class="desk" class.bound={@shows_book}>
        <Spellbook/>
        <SheetBench/>
        if @shows_book { <BookBench key={game.format}/> } else { <FoldingBench/> }
      </tabs.Panel>
    </main>
    <Shading/>
    <tooltips.Tooltips/>
  </div>
}

view Shelf() {
  <tabs.Tabs
    id="shelf"
    aria-label="Size of sheet"
    items={Format.all}
    selected={game.format}
    on.select={run(:choose_format(value))}
  >
    view label(format) {
      <span>{format.title}</span>
      <small>
        if game.ever_bound.has(format) { <span role="img" aria-label="bound">"★ "</span> }
        "{format.page_count()} pages"
      </small>
    }
  </tabs.Tabs>
}

view SheetBench() {
  <section class="bench">
    <header>
      <h2>
        "{game.format.title} no. {game.number} "
        <small id="to-go">"{game.sheet.blank_count().with_noun("page", "pages")} to place"</small>
      </h2>
      <button class="ghost small" on.click={run(:start_over)}>"Start over"</button>
      <button class="ghost small" on.click={run(:deal_another)}>"Another sheet"</button>
    </header>
    <Board/>
    <Tray/>
  </section>
}
