// The sheet on the folding table, with an arrow at the end of each crease.
import ../commands { run }
import ../game
import ../hinting
import ../motion
import ../rules/packet { Cell, Edge, Layer, Move, Packet }
import ../words
import ./face { Face, panel_height, panel_width, rotation }

// `eyed` is the fold whose arrow the player is pointing at.
pub view Folding(edit eyed: Move?) {
  (columns, rows) = if motion.playing is some(now) {
    (now.packet.columns, now.packet.rows)
  } else {
    (game.packet.columns, game.packet.rows)
  }

  <div class="stage" tabindex="-1" role="group" aria-label="The folding table">
    <div class="packet" style.--columns={columns} style.--rows={rows}>
      if motion.playing is some(now) {
        <Paper
          key={now.serial}
          class="moving"
          class.reversed={now.is_reversed}
          packet={now.packet}
          move={now.move}
        />
      } else {
        <Paper class="still" packet={game.packet} move={@eyed}/>
        for fold in game.packet.folds() key words.name_of_move(fold) {
          <Arrow fold={fold} eyed={edit @eyed}/>
        }
      }
    </div>
  </div>
}

// How many columns or rows a fold's crease is from the left or the top.
fn crease_of(packet: Packet, move: Move?) -> Int {
  match move {
    some(:fold(:left | :top, depth)) => depth
    some(:fold(:right, depth)) => packet.columns - depth
    some(:fold(:bottom, depth)) => packet.rows - depth
    else => 0
  }
}

fn kind_of(move: Move?) -> Text {
  match move {
    some(:fold(edge, _)) => edge.name
    some(:turn_over) => "over"
    none => "none"
  }
}

// What a move lifts is drawn as a flap with two faces, which the style sheet swings about the
// crease.
view Paper(packet: Packet, move: Move?, ...div) {
  <div data-move={kind_of(move)} style.--crease-at={crease_of(packet, move)} aria-hidden="true" ...>
    for cell in packet.cells() key "{cell.column} {cell.row}" {
      if not (move is some(lifting) and packet.lifts(lifting, cell)) {
        <Tile class="tile" packet={packet} cell={cell} layer={packet.top_of(cell)}/>
      }
    }
    if move is some(lifting) {
      <div class="flap" key={kind_of(move)}>
        for cell in packet.cells().filter(it => packet.lifts(lifting, it))
            key "{cell.column} {cell.row}" {
          <Tile class="tile" packet={packet} cell={cell} layer={packet.top_of(cell)}/>
          <Tile
            class="tile underside"
            packet={packet}
            cell={cell}
            layer={packet.flipped(lifting, packet.bottom_of(cell))}
          />
        }
      </div>
    }
  </div>
}

view Tile(packet: Packet, cell: Cell, layer: Layer, ...svg) {
  is_wanted = hinting.hint is some(:fold(_, a, b)) and [a, b].has(layer.face)
  <svg
    class.wanted={is_wanted}
    viewBox="0 0 {panel_width} {panel_height}"
    style.--column={cell.column}
    style.--row={cell.row}
    style.--layers={packet.pile(cell).size}
    ...
  >
    <g transform={rotation(layer.way)}>
      <Face sheet={game.sheet} panel={layer.face} pencilled={game.pencil.on(layer.face)?.page}/>
    </g>
    if is_wanted {
      <rect class="glow" x="2" y="2" width={panel_width - 4} height={panel_height - 4} rx="5"/>
    }
  </svg>
}

view Arrow(fold: Move, edit eyed: Move?) {
  <button
    class="plain arrow"
    data-move={kind_of(fold)}
    style.--crease-at={crease_of(game.packet, fold)}
    aria-label={words.name_of_move(fold)}
    on.pointerenter={@eyed = fold}
    on.focus={@eyed = fold}
    on.pointerleave={@eyed = none}
    on.blur={@eyed = none}
    on.click={
      @eyed = none
      run(:move(fold))
    }
  >
    <Diagram packet={game.packet} fold={fold}/>
  </button>
}

// The packet in small. What the fold lifts is solid, and an arrow points from the crease to where
// that lands.
view Diagram(packet: Packet, fold: Move) {
  :fold(edge, depth) = fold else return
  (width, height) = (24 / packet.columns, 24 / packet.rows)
  crease = depth * if edge.is_side() { width } else { height }

  <svg viewBox="0 0 24 24" aria-hidden="true">
    for cell in packet.cells() key "{cell.column} {cell.row}" {
      <rect
        class="part"
        class.lifted={packet.lifts(fold, cell)}
        x={cell.column * width}
        y={cell.row * height}
        width={width}
        height={height}
      />
    }
    <path
      class="pointer"
      d="M{crease} 12h10m-4-4l4 4l-4 4"
      transform="rotate({bearing(edge)} 12 12)"
    />
  </svg>
}

table bearing(from: Edge) -> Int {
  :left   => 0
  :top    => 90
  :right  => 180
  :bottom => 270
}
