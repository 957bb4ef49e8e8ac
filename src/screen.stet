// Draws the chart. It sees only what a Game makes public, which leaves out the notches.
import ./game { Game }
import ./horn { Layer, Move, slot_count, turned }
import ./oak

pub const legend = "@ ridge   . notch   # wood   ? unknown   ( ) loose layer"

// Players count depths from 1, at the bark.
pub fn depth_name(layer: Layer) -> Text { "depth {layer + 1}" }

// Returns the character that a row has for this slot around the horn.
spec fn symbol_at(line: [u8], column: Int) -> u8? { line.get(15 + 2 * column) }

spec fn is_framed(line: [u8], label: [u8], left_edge: [u8], right_edge: [u8]) -> Bool {
  line.size == 32
    and line[..11] == label.pad_start(11, ' ')
    and line[13..14] == left_edge
    and line[31..] == right_edge
}

// Each slot in the row shows the ridge that's there, or else the mark that has turned to there.
spec fn shows_layer(line: [u8], game: Game, layer: Layer) -> Bool {
  is_loose = game.shape().is_loose[layer]
  is_framed(
    line,
    "depth " + signed_decimal(layer + 1),
    if is_loose { "(" } else { "|" },
    if is_loose { ")" } else { "|" },
  ) and every column in 0..slot_count { symbol_at(line, column) == symbol_for(game, layer, column) }
}

spec fn symbol_for(game: Game, layer: Layer, column: Int) -> u8 {
  if game.shape().ridge_seen(game.pose, layer) == column { return '@' }
  match game.chart.marks[layer][horn.around(column - game.pose.turns[layer])] {
    :unknown => '?'
    :notch => '.'
    :wood => '#'
  }
}

// The layers are in order from the bark down, and the heartwood and the forecasts come after them.
pub spec fn ends_with_chart(lines: [Text], game: Game) -> Bool {
  bark = lines.size - 2 - game.shape().layer_count
  bark >= 0
    and every layer in 0..game.shape().layer_count { shows_layer(lines[bark + layer], game, layer) }
}

// A row shows no notch and no wood unless every oak that the chart is true of has it there. So it
// neither misleads the player nor gives anything away.
pub proof fn row_is_true(line: [u8], game: Game, layer: Layer, column: horn.Slot, other: oak.Oak) {
  require shows_layer(line, game, layer), game.chart.is_true_of(other)

  spec is_notch = other.notches[layer][horn.around(column - game.pose.turns[layer])]
  claim if symbol_at(line, column) == '.' { is_notch }
  claim if symbol_at(line, column) == '#' { not is_notch }
}

pub fn draw(game: Game) -> List<Text> {
  claim ends_with_chart(result, game)

  var lines = open_air_rows(game)
  spec bark = lines.size
  for layer in 0..game.shape().layer_count {
    invariant lines.size == bark + layer
      and every above in 0..layer { shows_layer(lines[bark + above], game, above) }

    lines.push(layer_row(game, layer))
  }

  lines.push(row("heartwood", "+", List.filled(slot_count, "-"), "+"))
  lines.push(Move.all.map(move => "{move}: {forecast_text(game, move)}").join("   "))
  lines
}

fn row(label: Str, left_edge: Str, cells: [Str], right_edge: Str) -> Text {
  spec is_layer_row = label.pad_start(11).size == 11
    and left_edge.size == 1
    and (right_edge == "|" or right_edge == ")")
    and cells.size == slot_count
    and every symbol in cells { symbol.size == 1 }
  claim if is_layer_row {
    is_framed(result, label, left_edge, right_edge)
      and every column in 0..slot_count { symbol_at(result, column) == cells[column][0] }
  }

  proof if is_layer_row { symbols_are_spaced(cells.map(symbol => symbol.bytes)) }
  "{label.pad_start(11)}  {left_edge} {cells.join(" ")} {right_edge}".trim_end()
}

proof fn symbols_are_spaced(symbols: [[u8]]) {
  require symbols.size > 0, every symbol in symbols { symbol.size == 1 }

  claim symbols.join(" ").size == 2 * symbols.size - 1
  claim every at in 0..symbols.size { symbols.join(" ")[2 * at] == symbols[at][0] }

  if symbols.size > 1 { symbols_are_spaced(symbols[..symbols.size - 1]) }
}

// The part of the horn that's outside the tree, as far back as its last ridge.
fn open_air_rows(game: Game) -> List<Text> {
  var rows = List<Text>()
  for from_tip, ridge in reverse game.shape().ridges {
    if from_tip < game.pose.reach or (ridge is none and rows.is_empty()) { continue }
    var cells: List<Str> = List.filled(slot_count, " ")
    if ridge is some(slot) { cells[turned(slot, game.pose.twist)] = "@" }
    rows.push(row("open air", " ", cells, " "))
  }

  rows
}

fn layer_row(game: Game, layer: Layer) -> Text {
  claim shows_layer(result, game, layer)

  cells =
    List.filled_by(slot_count, column => cell(game, layer, turned(column, -game.pose.turns[layer])))
  if game.shape().is_loose[layer] {
    row(depth_name(layer), "(", cells, ")")
  } else {
    row(depth_name(layer), "|", cells, "|")
  }
}

fn cell(game: Game, layer: Layer, slot: horn.Slot) -> Str {
  if game.shape().slot_taken(game.pose, layer) == slot { return "@" }
  match game.chart.marks[layer][slot] {
    :unknown => "?"
    :notch => "."
    :wood => "#"
  }
}

fn forecast_text(game: Game, move: Move) -> Text {
  match game.chart.forecast(game.shape(), game.pose, move) {
    :open => "open"
    :blocked(layer) => "wood at {layer + 1}"
    :untried => "untried"
    :end_of_travel => if move == :pull { "free" } else { "heartwood" }
  }
}
