// An order for an axis's keys, in which a scattered set of them can be brought together. A key's
// *place* is its position in that order.

import ./extremes { ExtremesTree }
import ./run_set { Run, RunSet, covers, is_rising, length_of, size_is_count }
import ./sequence { has_no_repeats, indexes }

// Brings some places to the front. They keep their order, and so do the others.
pub type Move { front: List<Size>, back: List<Size> }
  claim is_rising(@front) and is_rising(@back) and is_order(@front + @back)

pub fn Move.new(to_front: RunSet, end: Size) -> Move {
  require to_front.runs.all(run => run.end <= end)
  claim result.sources().size == end

  others = to_front.complement(end)
  prove length_of(to_front.runs) + length_of(others.runs) == end by {
    size_is_count(to_front, end)
    size_is_count(others, end)
  }

  Move { front: to_front.numbers(), back: others.numbers() }
}

// Returns where these places are after the move. Each run becomes at most two.
pub fn Move.apply(self, places: RunSet) -> RunSet {
  claim is_seen_through(result, places, @sources())

  RunSet(runs_among(@front, 0, places) + runs_among(@back, @front.size, places))
}

fn runs_among(rising: [Size], offset: Size, places: RunSet) -> List<Run> {
  claim if is_rising(rising) {
    every at: Int {
      covers(result, at) == (0 <= at - offset < rising.size and places.holds(rising[at - offset]))
    }
  }

  places.runs.map(run => Run {
    start: offset + count_below(rising, run.start),
    end: offset + count_below(rising, run.end),
  })
}

fn count_below(rising: [Size], end: Size) -> Int {
  claim 0 <= result <= rising.size
  claim if is_rising(rising) {
    every at, place in rising { (place < end) == (at < result) }
  }

  rising.partition_point(place => place < end)
}

// `keys` has the key at each place, and `places` the place of each key.
pub type KeyOrder {
  pub readonly keys: List<Size>,
  pub readonly places: List<Size>,
  tree: ExtremesTree,
}
  claim are_inverse(@keys, @places)

pub fn KeyOrder.new(size: Size) -> KeyOrder {
  claim result.keys.size == size and every place, key in result.keys { key == place }

  order_of(indexes(size))
}

pub fn KeyOrder.after(self, move: Move) -> KeyOrder {
  require move.front.size + move.back.size == @keys.size
  claim result.keys.size == @keys.size and move.sources().size == @keys.size
  claim every place, source in move.sources() {
    source < @keys.size and result.keys[place] == @keys[source]
  }

  order_of((move.front + move.back).map(place => @keys[place]))
}

fn order_of(take keys: List<Size>) -> KeyOrder {
  proved require is_order(keys)
  claim result.keys == old keys

  var places = List.filled(keys.size, Size(0))
  for place, key in keys { places[key] = place }

  proof pigeonhole_in_range(keys, key => key, 0, keys.size)
  tree = ExtremesTree(keys.map(key => Int(key)))
  KeyOrder { keys, places, tree }
}

pub fn KeyOrder.size(self) -> Size { @keys.size }

pub fn KeyOrder.keys_at(self, places: RunSet) -> RunSet {
  claim is_seen_through(result, places, @places)

  look_up(@keys, places)
}

pub fn KeyOrder.places_of(self, keys: RunSet) -> RunSet {
  claim is_seen_through(result, keys, @keys)

  look_up(@places, keys)
}

fn look_up(numbers: [Size], positions: RunSet) -> RunSet {
  claim every number: Int {
    result.holds(number) == any at, each in numbers { each == number and positions.holds(at) }
  }

  RunSet.of(positions.numbers().map(at => numbers[at]))
}

// The set can't be empty.
pub fn KeyOrder.first_key_at(self, places: RunSet) -> Int { @tree.among(places).least }

// The definitions below are for claims.

// For each place after the move, where its key was before.
pub spec fn Move.sources(self) -> [Size] {
  claim is_order(result)

  @front + @back
}

// Where a cell was before this axis was moved.
pub spec fn Move.source_of(self, cell: [Size], axis: Int) -> [Size] {
  if 0 <= axis < cell.size and @sources().get(cell[axis]) is some(source) {
    cell.with_item_at(axis, source)
  } else {
    []
  }
}

// Whether a list has each of its own indexes once.
pub spec fn is_order(numbers: [Size]) -> Bool {
  has_no_repeats(numbers) and every number in numbers { number < numbers.size }
}

pub spec fn are_inverse(first: [Size], second: [Size]) -> Bool {
  first.size == second.size
    and (every at, number in first { number < second.size and second[number] == at })
    and every at, number in second { number < first.size and first[number] == at }
}

// Whether a set has just the indexes at which a list has one of the original's numbers.
pub spec fn is_seen_through(seen: RunSet, original: RunSet, numbers: [Size]) -> Bool {
  every at: Int {
    seen.holds(at) == (0 <= at < numbers.size and original.holds(numbers[at]))
  }
}

// Reordering a set doesn't change its size.
pub proof fn order_keeps_count(order: KeyOrder, places: RunSet) {
  require every place: Int {
    if places.holds(place) { place < order.keys.size }
  }

  spec all = range_list(0, order.keys.size)
  claim all.count(key => 0 <= key < order.places.size and places.holds(order.places[key]))
    == length_of(places.runs)

  size_is_count(places, order.keys.size)
  keys = all.filter(key => 0 <= key < order.places.size and places.holds(order.places[key]))
  held = all.filter(place => places.holds(place))
  prove held.all_distinct(place => place)
  prove every key in keys { 0 <= key < order.places.size and held.has(order.places[key]) } by {
    prove all[order.places[key]] == order.places[key]
  }

  prove every place in held { 0 <= place < order.keys.size and keys.has(order.keys[place]) } by {
    prove all[order.keys[place]] == order.keys[place]
  }

  pigeonhole(keys, key => Int(order.places.get(key) else 0), held)
  pigeonhole(held, place => Int(order.keys.get(place) else 0), keys)
}
