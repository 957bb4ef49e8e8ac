// The hidden wood, and which moves it allows.
import ./horn { Layer, Move, Pose, Shape, max_layers, opposite, slot_count }

// For each layer, whether each of its slots is a notch.
pub type Notches = [[Bool; slot_count]; max_layers]

pub data Oak { shape: Shape, notches: Notches }

// All that the player learns from an attempt.
pub type Feel = gave | resisted(Layer) | end_of_travel

pub spec fn Oak.has_room(self, pose: Pose, layer: Layer) -> Bool {
  if @shape.slot_taken(pose, layer) is some(slot) { @notches[layer][slot] } else { true }
}

// Every ridge is in a notch or in the open air.
pub spec fn Oak.fits(self, pose: Pose) -> Bool {
  pose.reach <= @shape.layer_count and every layer in 0..max_layers { @has_room(pose, layer) }
}

// Returns the shallowest layer in which a ridge would be inside solid wood.
pub fn Oak.resisting_layer(self, pose: Pose) -> Layer? {
  claim match result {
    some(layer) => not @has_room(pose, layer) and every above in 0..layer { @has_room(pose, above) }
    none => every layer in 0..max_layers { @has_room(pose, layer) }
  }

  for layer in 0..max_layers {
    if @shape.slot_taken(pose, layer) is some(slot) and not @notches[layer][slot] { return layer }
  }

  none
}

// Whether this is how the move would feel in this oak.
pub spec fn Oak.feels(self, pose: Pose, move: Move, feel: Feel) -> Bool {
  next = @shape.moved(pose, move) else return feel is :end_of_travel
  match feel {
    :gave => every layer in 0..max_layers { @has_room(next, layer) }
    :resisted(layer) => not @has_room(next, layer)
      and every above in 0..layer { @has_room(next, above) }
    :end_of_travel => false
  }
}

pub fn Oak.attempt(self, edit pose: Pose, move: Move) -> Feel {
  spec target = @shape.moved(old pose, move)
  claim @feels(old pose, move, result)
  claim if @fits(old pose) { (result is :gave) == (target is some(next) and @fits(next)) }
  claim if result is :gave { target == pose } else { pose == old pose }
  claim if @fits(old pose) { @fits(pose) }

  next = @shape.moved(pose, move) else return :end_of_travel
  if @resisting_layer(next) is some(layer) { return :resisted(layer) }
  pose = next
  :gave
}

// After any move that succeeds, the opposite one succeeds and puts everything back.
pub fn moves_are_reversible(oak: Oak, start: Pose, move: Move) -> Bool {
  claim if oak.fits(start) { result }

  var pose = start
  if oak.attempt(edit pose, move) is not :gave { return true }
  oak.attempt(edit pose, opposite(move)) is :gave and pose == start
}
