// The rules of the puzzle, each with a little picture.
import widgets/shortcuts
import ../commands
import ../game
import ./face { Hat, Wax }

pub view Lore() {
  last = game.format.page_count()

  <section id="lore" class="lore" aria-labelledby="lore-title">
    <h2 id="lore-title">"How to play"</h2>
    <p class="lead">
      "Books are printed on big sheets, which look scrambled until they’re folded and trimmed. "
      "Give every panel its page number and its way up, and then fold the sheet into a book that "
      "reads from 1 to {last}. Black ink is a clue, and blue ink is yours."
    </p>
    <ul>
      <Rule
        title="Back to back"
        text="Panels with the same letter are the two sides of a leaf: 1 and 2, 3 and 4, and so on. The back’s columns run the other way."
      >
        <Scrap x={22} page={3}/>
        <Scrap x={94} page={4}/>
        <path class="swoop" d="M70 33q10-10 20 0m-6 0h6v-6"/>
      </Rule>
      <Rule
        title="Stitched together"
        text="Two pages that share red stitches add up to {last + 1}. With their hats on top, the odd one is on the right."
      >
        <Scrap x={36} page={last}/>
        <Scrap x={80} page={1}/>
        <path class="stitches" d="M80 8v54"/>
      </Rule>
      <Rule
        title="Hats show the top"
        text="A whole row stands one way up, on both sides of the sheet. The next row stands the other way."
      >
        for column in 0..2 {
          <rect class="scrap" x={50 + 30 * column} y="4" width="30" height="30"/>
          <rect class="scrap" x={50 + 30 * column} y="34" width="30" height="30"/>
          <g transform="translate({65 + 30 * column} 19) scale(0.8)"><Hat/></g>
          <g transform="translate({65 + 30 * column} 49) scale(-0.8)"><Hat/></g>
        }
      </Rule>
      <Rule
        title="Seals face each other"
        text="Matching seals are on facing pages, which are an even page and the next: 2 and 3, 4 and 5, and so on."
      >
        <Scrap x={22} page={6}/>
        <Scrap x={94} page={7}/>
        for x in [24, 136] {
          <g transform="translate({x} 56) scale(0.8)"><Wax seal={:moon}/></g>
        }
      </Rule>
      <Rule
        title="Folds settle the rest"
        text="A fold goes through every layer, with no tucking in, and the panels that it presses together become facing pages. Tucking in means sliding a flap between layers that are already folded. Folding in three like a letter is allowed. The last fold is the spine, along the stitches. Any folds that make the book will do."
      >
        <Scrap x={72} page={5}/>
        <path class="scrap" d="M72 4l-24-4v68l24-4z"/>
        <path class="swoop" d="M20 30q8-16 22-10m-4-5l4 5l-5 4"/>
      </Rule>
    </ul>
    <Aids/>
    <details>
      <summary>"Keys"</summary>
      <p>"On the sheet, the arrows move and Space turns a page. Type a number to write it."</p>
      <shortcuts.Sheet commands={commands.keys}/>
    </details>
  </section>
}

view Aids() {
  <ul>
    <li>
      <h3>"Try it in pencil"</h3>
      <p>
        "Switch Pencil on, and each page that follows from the ink and your folds appears in a dashed "
        "ring. Choose one to hear why. Pencil follows a wrong guess too, and counts for nothing until "
        "you press Ink them in."
      </p>
    </li>
    <li>
      <h3>"Watch for a clash"</h3>
      <p>
        "Each arrow on the table lifts the part that it shows in gold. A fold clashes if it gives a "
        "panel two pages or a page two panels, makes a cover face a page, or presses a seal against "
        "anything but its twin. The pencil stops before that fold. If your ink clashes, or a panel is "
        "red, nothing is pencilled."
      </p>
    </li>
    <li>
      <h3>"Ask the spellbook"</h3>
      <p>
        "A hint points out a mistake, or folds that can’t make the book, even if they don’t clash. "
        "Otherwise it gives a page that follows, if Pencil is off, or two panels that must meet next. "
        "The same button then offers to do it for you."
      </p>
    </li>
    <li>
      <h3>"Fold real paper"</h3>
      <p>
        "Print the puzzle, at the top of the page, gives you this sheet as it was dealt, with the "
        "rules and none of your work. Try folds on it, or hand it to a friend."
      </p>
    </li>
  </ul>
}

view Rule(title: Str, text: Str, children: view()) {
  <li>
    <svg class="picture" viewBox="0 0 160 68" aria-hidden="true">children()</svg>
    <h3>{title}</h3>
    <p>{text}</p>
  </li>
}

view Scrap(x: Int, page: Int) {
  <rect class="scrap" x={x} y="4" width="44" height="60"/>
  <g transform="translate({x + 22} 19) scale(0.6)"><Hat/></g>
  <text x={x + 22} y="50">"{page}"</text>
}
