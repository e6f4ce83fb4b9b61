import widgets/tabs
import ./game
import ./rules/paper { Format }
import ./views/board { Board }
import ./views/face { Shading }

view Page() {
  <div class="workshop dark">
    <header class="masthead">
      <h1>"The Spellbook’s Loose Sheet"</h1>
      <Shelf/>
    </header>
    <main>
      <tabs.Panel id="shelf"><Board/></tabs.Panel>
    </main>
    <Shading/>
  </div>
}

view Shelf() {
  <tabs.Tabs
    id="shelf"
    aria-label="Size of sheet"
    items={Format.all}
    selected={game.format}
    on.select={game.choose_format(value)}
  >
    view label(format) {
      <span>{format.title}</span>
      <small>"{format.page_count()} pages"</small>
    }
  </tabs.Tabs>
}
