fn faces(packet: Packet) -> List<Text> {
  packet.cells().map(cell => packet.format.name_of(packet.top_of(cell).face))
}

test "turning the sheet over shows the back, with its columns the other way" {
  expect faces(folded(:quarto, [:turn_over])) == ["back B", "back A", "back D", "back C"]
}

test "a fold at the top stands its flap on its head, and one at the side doesn't" {
  down = folded(:quarto, [:fold(:top, 1)])
  expect faces(down) == ["back A", "back B"]
  expect down.top_of(Cell { column: 0, row: 0 }).way == :upside_down
  across = folded(:quarto, [:fold(:right, 1)])
  expect faces(across) == ["back B", "back D"]
  expect across.top_of(Cell { column: 0, row: 0 }).way == :upright
}

test "a letter fold lays the second flap over the first" {
  letter = folded(:sexto, [:fold(:bottom, 1), :fold(:top, 1)])
  pile = letter.pile(Cell { column: 0, row: 0 })
  expect pile.map(layer => Format.sexto.name_of(layer.face)) == ["back A", "back E", "front C"]
}

test "a fold presses together the panels that mirror each other in its crease" {
  pairs = Packet(:octavo).meetings(:fold(:left, 2))
  letters = pairs.map(((a, b)) => Format.octavo.letter_of(a.leaf) + Format.octavo.letter_of(b.leaf))
  expect letters == ["AD", "BC", "EH", "FG"]
}

test "a fold with no crease under it changes nothing" {
  for depth in [-1, 0, 2, Int.max_value()] {
    expect folded(:sexto, [:fold(:top, depth)]) == Packet(:sexto)
  }
}

test "the packet has no gap and no overhang" (format: Format, choices: List<u8>) {
  var packet = Packet(format)
  for choice in choices {
    moves = packet.folds() + [Move.turn_over]
    packet = packet.after(moves[choice % moves.size])
    expect packet.cells().all(cell => not packet.pile(cell).is_empty())
    expect packet.layers.all(layer => packet.cells().has(layer.cell))
  }
}
