// The bench where the sheet is folded.
import icons { Icon }
import ../commands { run }
import ../game
import ../rules/packet { Move }
import ./folding { Folding }
import ./ledger { Ledger }

pub view FoldingBench() {
  var eyed: Move? = none

  // An arrow that's removed never hears the pointer leave it.
  task forget_arrow {
    restart on game.packet
    @eyed = none
  }

  <section class="bench">
    <header>
      <h2>"Folding table"</h2>
      <button class="ghost small" disabled={game.packet.moves.is_empty()} on.click={run(:lay_flat)}>
        "Lay flat"
      </button>
    </header>
    <Folding eyed={edit @eyed}/>
    <Ledger eyed={@eyed}/>
    <div class="row actions">
      <button disabled={game.packet.is_closed()} on.click={run(:move(:turn_over))}>
        <Icon name={icons.flip_vertical_2}/>"Turn over"
      </button>
      <button disabled={game.packet.moves.is_empty()} on.click={run(:unfold)}>
        <Icon name={icons.unfold_horizontal}/>"Unfold"
      </button>
    </div>
  </section>
}
