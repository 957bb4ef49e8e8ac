// Draws the chart. It sees only what a Game makes public, which leaves out the notches.
import ./game { Game }
import ./horn { Layer, Move, slot_count, turned }

pub const legend = "@ ridge   . notch   # wood   ? unknown   ( ) loose layer"

// Players count depths from 1, at the bark.
pub fn depth_name(layer: Layer) -> Text { "depth {layer + 1}" }

pub fn draw(game: Game) -> List<Text> {
  var lines = open_air_rows(game)
  for layer in 0..game.shape().layer_count { lines.push(layer_row(game, layer)) }
  lines.push(row("heartwood", "+", List.filled(slot_count, "-"), "+"))
  lines.push(Move.all.map(move => "{move}: {forecast_text(game, move)}").join("   "))
  lines
}

fn row(label: Str, left_edge: Str, cells: [Str], right_edge: Str) -> Text {
  "{label.pad_start(11)}  {left_edge} {cells.join(" ")} {right_edge}".trim_end()
}

// The part of the horn that's outside the tree, as far back as its last ridge.
fn open_air_rows(game: Game) -> List<Text> {
  var rows = List<Text>()
  for from_tip, ridge in reverse game.shape().ridges {
    if from_tip < game.pose.reach or (ridge is none and rows.is_empty()) { continue }
    var cells: List<Str> = List.filled(slot_count, " ")
    if ridge is some(slot) { cells[turned(slot, game.pose.twist)] = "@" }
    rows.push(row("open air", " ", cells, " "))
  }

  rows
}

fn layer_row(game: Game, layer: Layer) -> Text {
  cells =
    List.filled_by(slot_count, column => cell(game, layer, turned(column, -game.pose.turns[layer])))
  if game.shape().is_loose[layer] {
    row(depth_name(layer), "(", cells, ")")
  } else {
    row(depth_name(layer), "|", cells, "|")
  }
}

fn cell(game: Game, layer: Layer, slot: horn.Slot) -> Str {
  if game.shape().slot_taken(game.pose, layer) == slot { return "@" }
  match game.chart.marks[layer][slot] {
    :unknown => "?"
    :notch => "."
    :wood => "#"
  }
}

fn forecast_text(game: Game, move: Move) -> Text {
  match game.chart.forecast(game.shape(), game.pose, move) {
    :open => "open"
    :blocked(layer) => "wood at {layer + 1}"
    :untried => "untried"
    :end_of_travel => if move == :pull { "free" } else { "heartwood" }
  }
}
