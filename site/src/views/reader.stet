// The bound book, to leaf through.
import icons { Icon }
import ../game
import ./face { panel_height, panel_width }
import ./printed_page { PrintedPage }

pub view Reader() {
  var turned = 0
  live leaves = game.format.leaf_count()

  fn turn_by(count: Int) { @turned = (@turned + count).clamp(0, @leaves) }

  <div class="reader" on.keydown.left={turn_by(-1)} on.keydown.right={turn_by(1)}>
    <div class="lectern">
      <div class="book" class.at-front={@turned == 0} class.at-back={@turned == @leaves}>
        for leaf in 0..@leaves {
          <div
            class="leaf"
            role="presentation"
            class.turned={leaf < @turned}
            style.--leaf={leaf}
            on.click={turn_by(if leaf < @turned { -1 } else { 1 })}
          >
            <Leafside class="recto" page={2 * leaf + 1} is_open={leaf == @turned}/>
            <Leafside class="verso" page={2 * leaf + 2} is_open={leaf == @turned - 1}/>
          </div>
        }
      </div>
    </div>
    <div class="row pager">
      <button
        class="icon"
        aria-label="Previous page"
        disabled={@turned == 0}
        on.click={turn_by(-1)}
      >
        <Icon name={icons.chevron_left}/>
      </button>
      <span id="opening" aria-live="polite">
        if @turned == 0 {
          "Front cover"
        } else if @turned == @leaves {
          "Back cover"
        } else {
          "Pages {2 * @turned} and {2 * @turned + 1}"
        }
      </span>
      <button
        class="icon"
        aria-label="Next page"
        disabled={@turned == @leaves}
        on.click={turn_by(1)}
      >
        <Icon name={icons.chevron_right}/>
      </button>
    </div>
  </div>
}

view Leafside(page: Int, is_open: Bool, ...div) {
  <div aria-hidden={not is_open} ...>
    <svg viewBox="0 0 {panel_width} {panel_height}"><PrintedPage page={page}/></svg>
  </div>
}
