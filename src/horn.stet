// How the horn moves, whatever wood is in its way. The player knows all that is in this module.

pub const slot_count = 8
pub const max_layers = 12

// One of the positions around the horn where a ridge or a notch can be.
pub type Slot = Int where 0 <= it < slot_count

// A layer of wood, counted from 0 at the bark.
pub type Layer = Int where 0 <= it < max_layers

// A number of layers, counted from the bark.
pub type Reach = Int where 0 <= it <= max_layers

pub type Move = pull | push | left | right

pub table opposite(move: Move) -> Move {
  :pull  => :push
  :push  => :pull
  :left  => :right
  :right => :left
}

// All that a move can change. The player calls it a place.
pub data Pose {
  reach: Reach,                                 // how many layers the horn is in
  twist: Slot = 0,                              // how far the horn has turned to the right
  turns: [Slot; max_layers] = [0; max_layers],  // how far each layer has turned to the right
}

pub fn Pose.is_free(self) -> Bool { @reach == 0 }

// The parts of a puzzle that aren't hidden.
pub data Shape {
  // The horn from its tip back, in lengths of one layer. Each length has at most one ridge.
  ridges: List<Slot?>,
  layer_count: Reach,
  is_loose: [Bool; max_layers],
}

// The claims say where things are in the next four terms. The code shares none of them.
pub spec fn around(slot: Int) -> Int { slot.floor_mod(slot_count) }

spec fn inward(move: Move) -> Int {
  match move {
    :pull => -1
    :push => 1
    :left | :right => 0
  }
}

spec fn rightward(move: Move) -> Int {
  match move {
    :left => -1
    :right => 1
    :pull | :push => 0
  }
}

// Returns how far around this layer a watcher would see its ridge. The tip is in the last of the
// layers that the horn is in.
pub spec fn Shape.ridge_seen(self, pose: Pose, layer: Int) -> Int? {
  from_tip = (pose.reach - 1) - layer
  if not (0 <= from_tip < @ridges.size) { return none }
  if @ridges[from_tip] is some(slot) { around(slot + pose.twist) } else { none }
}

// Returns the slot that's `steps` to the right of this one, around the circle.
pub fn turned(slot: Slot, steps: Int) -> Slot {
  require -slot_count < steps < slot_count

  claim result == around(slot + steps)

  (slot + steps).floor_mod(slot_count)
}

// Returns the ridge that's in this layer, by its slot on the untwisted horn.
pub fn Shape.ridge_in(self, pose: Pose, layer: Layer) -> Slot? {
  try @ridges.get(pose.reach - 1 - layer)
}

// Returns the slot of this layer that a ridge takes up. Slots of a layer turn with that layer.
pub fn Shape.slot_taken(self, pose: Pose, layer: Layer) -> Slot? {
  claim match result {
    some(slot) => @ridge_seen(pose, layer) == around(slot + pose.turns[layer])
    none => @ridge_seen(pose, layer) is none
  }

  ridge = try @ridge_in(pose, layer)
  turned(turned(ridge, pose.twist), -pose.turns[layer])
}

pub fn Shape.carries(self, pose: Pose, layer: Layer) -> Bool {
  @is_loose[layer] and @ridge_in(pose, layer) is not none
}

fn Shape.twisted(self, pose: Pose, steps: Int) -> Pose {
  require steps == 1 or steps == -1

  var turns = pose.turns
  for layer in 0..max_layers {
    if @carries(pose, layer) { turns[layer] = turned(turns[layer], steps) }
  }

  Pose { reach: pose.reach, twist: turned(pose.twist, steps), turns }
}

// Returns where a move would lead if every ridge had room. Returns none at either end of the
// horn's travel: it's already free, or its tip is against the heartwood behind the last layer.
pub fn Shape.moved(self, pose: Pose, move: Move) -> Pose? {
  claim (result is none)
    == (move == :pull and pose.reach == 0 or move == :push and pose.reach >= @layer_count)
  claim if result is some(next) {
    next.reach == pose.reach + inward(move) and next.twist == around(pose.twist + rightward(move))
  }

  // A layer turns with the horn if it's loose and has a ridge in it, and otherwise stays put.
  claim if result is some(next) {
    every layer in 0..max_layers {
      next.turns[layer]
        == if @is_loose[layer] and @ridge_seen(pose, layer) is not none {
          around(pose.turns[layer] + rightward(move))
        } else {
          pose.turns[layer]
        }
    }
  }

  match move {
    :pull => if pose.is_free() { none } else { Pose { ..pose, reach: pose.reach - 1 } }
    :push => if pose.reach >= @layer_count { none } else { Pose { ..pose, reach: pose.reach + 1 } }
    :left => @twisted(pose, -1)
    :right => @twisted(pose, 1)
  }
}

pub proof fn opposite_returns(shape: Shape, pose: Pose, move: Move) {
  require pose.reach <= shape.layer_count

  claim if shape.moved(pose, move) is some(next) { shape.moved(next, opposite(move)) == pose }
}

// The unicorn is never called free while a ridge is still in the tree.
pub proof fn free_means_no_ridge_is_in(shape: Shape, pose: Pose, layer: Layer) {
  claim if pose.is_free() { shape.ridge_seen(pose, layer) is none }
}

// A ridge keeps its notch in a loose layer, so such a layer never resists a twist.
pub proof fn ridge_keeps_its_loose_notch(shape: Shape, pose: Pose, move: Move, layer: Layer) {
  require shape.is_loose[layer], move is :left | :right

  claim shape.moved(pose, move) is some(next)
    and shape.slot_taken(next, layer) == shape.slot_taken(pose, layer)
}
