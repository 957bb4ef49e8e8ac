// What the player has learned. The code here is never given an oak: only its claims speak of one.
import ./horn { Layer, Move, Pose, Shape, max_layers, slot_count }
import ./oak { Oak }

pub type Mark = unknown | notch | wood

// Marks are kept by a layer's own slots, so they turn with a loose layer.
pub type Chart {
  pub readonly marks: [[Mark; slot_count]; max_layers] = [[:unknown; slot_count]; max_layers],
}

// What the chart alone says of a move.
pub type Forecast = open | blocked(Layer) | untried | end_of_travel

pub spec fn Chart.is_true_of(self, oak: Oak) -> Bool {
  every layer in 0..max_layers {
    every slot in 0..slot_count {
      match @marks[layer][slot] {
        :unknown => true
        :notch => oak.notches[layer][slot]
        :wood => not oak.notches[layer][slot]
      }
    }
  }
}

pub spec fn Chart.keeps(self, earlier: Chart) -> Bool {
  every layer in 0..max_layers {
    every slot in 0..slot_count {
      earlier.marks[layer][slot] is :unknown or earlier.marks[layer][slot] == @marks[layer][slot]
    }
  }
}

// Returns the chart of a horn that's at rest: each ridge that's in a layer is in a notch.
pub fn Chart.new(shape: Shape, start: Pose) -> Chart {
  claim every oak: Oak {
    if oak.shape == shape and start.reach <= shape.layer_count {
      result.is_true_of(oak) == oak.fits(start)
    }
  }

  var chart = Chart {}
  chart.record(shape, start, none)
  chart
}

// Records an attempt to reach a pose. The shallowest layer that resists is the one that's felt, so
// the ridges above it had room, and nothing is learned of those below it.
pub fn Chart.record(edit self, shape: Shape, tried: Pose, resisting: Layer?) {
  claim every layer in 0..max_layers {
    every slot in 0..slot_count {
      @marks[layer][slot] == mark_after(
        old @marks[layer][slot],
        shape.slot_taken(tried, layer) == slot,
        layer,
        resisting,
      )
    }
  }

  // Each ridge that was felt leaves its mark.
  claim every layer in 0..max_layers {
    if shape.slot_taken(tried, layer) is not none and layer <= (resisting else max_layers - 1) {
      @mark_under(shape, tried, layer) == if resisting == layer { Mark.wood } else { Mark.notch }
    }
  }

  for layer in 0..max_layers {
    slot = shape.slot_taken(tried, layer) else continue
    if resisting is some(felt) and layer > felt { break }
    @marks[layer][slot] = if resisting == layer { :wood } else { :notch }
  }
}

spec fn mark_after(before: Mark, was_tried: Bool, layer: Int, resisting: Layer?) -> Mark {
  if not was_tried { return before }
  felt = resisting else return :notch
  if layer < felt { :notch } else if layer == felt { :wood } else { before }
}

// Returns the mark of the slot that a ridge takes up in this layer, if one does.
spec fn Chart.mark_under(self, shape: Shape, pose: Pose, layer: Layer) -> Mark? {
  @marks[layer][try shape.slot_taken(pose, layer)]
}

// Returns the oak that's solid wherever the chart doesn't show a notch. The moves that it allows
// are the ones that the chart calls open.
pub fn Chart.known_oak(self, shape: Shape) -> Oak {
  claim result.shape == shape
  claim every layer in 0..max_layers {
    every slot in 0..slot_count {
      result.notches[layer][slot] == (@marks[layer][slot] == :notch)
    }
  }

  var notches = [[false; slot_count]; max_layers]
  for layer in 0..max_layers {
    for slot in 0..slot_count { notches[layer][slot] = @marks[layer][slot] == :notch }
  }

  Oak { shape, notches }
}

pub fn Chart.forecast(self, shape: Shape, pose: Pose, move: Move) -> Forecast {
  claim every oak: Oak {
    if oak.shape == shape and @is_true_of(oak) and oak.fits(pose) {
      match result {
        :open => shape.moved(pose, move) is some(next) and oak.fits(next)
        :blocked(layer) => shape.moved(pose, move) is some(next) and not oak.has_room(next, layer)
        :end_of_travel => shape.moved(pose, move) is none
        :untried => true
      }
    }
  }

  // So a way through the known oak is just a series of moves that the chart calls open.
  claim if pose.reach <= shape.layer_count {
    (result is :open) == (shape.moved(pose, move) is some(next) and @known_oak(shape).fits(next))
  }

  // A move is only called untried if the chart really can't tell.
  claim if result is :untried {
    shape.moved(pose, move) is some(next)
      and (any layer in 0..max_layers { @mark_under(shape, next, layer) == :unknown })
      and every layer in 0..max_layers { @mark_under(shape, next, layer) != :wood }
  }

  next = shape.moved(pose, move) else return :end_of_travel
  var is_charted = true
  for layer in 0..max_layers {
    slot = shape.slot_taken(next, layer) else continue
    match @marks[layer][slot] {
      :wood => return :blocked(layer)
      :unknown => is_charted = false
      :notch => {}
    }
  }

  if is_charted { :open } else { :untried }
}
