// What takes the folding table's place once the book is bound.
import icons { Icon }
import ../commands { run }
import ../game
import ../rules/paper { Format }
import ./reader { Reader }

pub view BookBench() {
  <section class="bench">
    <header>
      <h2>"Your book"</h2>
      <button class="ghost small" on.click={run(:unfold)}>"Unfold"</button>
    </header>
    <Reader/>
    <div class="row actions">
      <button class="primary" on.click={run(:print_booklet)}>
        <Icon name={icons.printer}/>"Print the booklet"
      </button>
      if Format.all.get(Int(game.format) + 1) is some(next) {
        <button on.click={run(:choose_format(next))}>
          "On to the {next.name}"<Icon name={icons.arrow_right}/>
        </button>
      }
    </div>
  </section>
}
