// An order for an axis's keys, in which a scattered set of them can be brought together. A key's
// *place* is its position in that order.

import ./extremes { ExtremesTree }
import ./grid { indexes }
import ./run_set { Run, RunSet }

// Brings some places to the front. They keep their order, and so do the others.
pub type Move { front: List<Size>, back: List<Size> }

pub fn Move.new(to_front: RunSet, end: Size) -> Move {
  Move { front: to_front.numbers(), back: to_front.complement(end).numbers() }
}

// Returns where these places are after the move. Each run becomes at most two.
pub fn Move.apply(self, places: RunSet) -> RunSet {
  RunSet(runs_among(@front, 0, places) + runs_among(@back, @front.size, places))
}

fn runs_among(rising: [Size], offset: Size, places: RunSet) -> List<Run> {
  places.runs.map(run => Run {
    start: offset + rising.partition_point(place => place < run.start),
    end: offset + rising.partition_point(place => place < run.end),
  })
}

// `keys` has the key at each place, and `places` the place of each key.
pub type KeyOrder { keys: List<Size>, places: List<Size>, tree: ExtremesTree }

pub fn KeyOrder.new(size: Size) -> KeyOrder { order_of(indexes(size)) }

pub fn KeyOrder.after(self, move: Move) -> KeyOrder {
  order_of((move.front + move.back).map(place => @keys[place]))
}

fn order_of(take keys: List<Size>) -> KeyOrder {
  var places = List.filled(keys.size, Size(0))
  for place, key in keys { places[key] = place }

  tree = ExtremesTree(keys.map(key => Int(key)))
  KeyOrder { keys, places, tree }
}

pub fn KeyOrder.size(self) -> Size { @keys.size }

pub fn KeyOrder.keys_at(self, places: RunSet) -> RunSet { look_up(@keys, places) }

pub fn KeyOrder.places_of(self, keys: RunSet) -> RunSet { look_up(@places, keys) }

fn look_up(numbers: [Size], positions: RunSet) -> RunSet {
  RunSet.of(positions.numbers().map(at => numbers[at]))
}

// The set can't be empty.
pub fn KeyOrder.first_key_at(self, places: RunSet) -> Int { @tree.among(places).least }
