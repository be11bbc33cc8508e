// A block of a gap summary, in the caller's own keys.

import ./key_list { KeyList }
import ./problem { Problem }
import ./region { Region }
import ./selection { Condition, Selection }
import ./run_set { RunSet }

// The keys of one list that a summary is about. A region's numbers are positions in `keys`.
pub data SliceKeys { list: Text, keys: Set<Text>, is_whole_list: Bool }

pub fn SliceKeys.new(list: KeyList, ids: [Size]) -> SliceKeys {
  proved require every j in 0..ids.size {
    every i in 0..j { ids[i] != ids[j] }
  }

  claim list.are_keys_of(result.keys, ids)

  SliceKeys {
    list: list.name,
    keys: list.keys_at(ids),
    is_whole_list: ids.size == list.in_use_count(),
  }
}

// Every combination of some keys from each list. It's a snapshot, which later changes to the table
// don't affect. A summary's blocks share one copy of the keys.
pub type Block { lists: Frozen<List<SliceKeys>>, region: Region, pub readonly size: Int }

// Returns the largest block first. Blocks of one size are in the order of their first combinations.
pub fn blocks_of(take lists: List<SliceKeys>, take regions: List<Region>) -> List<Block> {
  claim every combination: List<Text> {
    result.count(block => block.holds(combination))
      == (old regions).count(region => has_keys(region, old lists, combination))
  }

  shared_lists = Frozen.of(lists)
  var blocks = regions.map(region => Block { lists: shared_lists, region, size: region.size() })
  blocks.sort_by(block => (-block.size, block.region.first_cell()))
  blocks
}

// Returns the block's keys of one list, in that list's order.
pub fn Block.keys(self, list: Str) -> List<Text> fails Problem {
  @keys_at(@lists.find_where(each => each.list == list) else fail :unknown_list(list))
}

pub fn Block.has(self, combination: [Text]) -> Bool {
  claim result == @holds(combination)

  combination.size == @lists.size and every axis, list in @lists {
    list.keys.position(combination[axis]) is some(at) and @region.sides[axis].has(at)
  }
}

// Selects just this block's combinations, and so none with a key that's added later.
pub fn Block.selection(self) -> Selection {
  conditions = List.filled_by(@lists.size, axis => {
    Condition { list: @lists[axis].list, kind: :only, keys: @keys_at(axis) }
  })

  Selection { conditions }
}

fn Block.keys_at(self, axis: Size) -> List<Text> {
  @region.sides[axis].numbers().map(at => copy @lists[axis].keys.key_at(at))
}

// Returns one line, such as "message: all but logo; language: de, fr (58 missing)". It names at
// most `max_keys` keys of each list, and says how many more there are.
pub fn Block.describe(self, max_keys: Size = 5) -> Text {
  sides = List.filled_by(@lists.size, axis => {
    "{@lists[axis].list}: {describe_side(@lists[axis], @region.sides[axis], max_keys)}"
  })

  "{sides.join("; ")} ({@size.with_commas()} missing)"
}

pub Block is Shown {
  fn text(self) -> Text { @describe() }
}

fn describe_side(list: SliceKeys, side: RunSet, max_keys: Size) -> Text {
  // In a slice that leaves out some of the list, "all" would claim gaps that weren't looked at.
  if list.is_whole_list and side.size() > 1 {
    others = side.complement(list.keys.size)
    if others.is_empty() { return "all {side.size().with_commas()}" }
    if 2 * others.size() < side.size() { return "all but {name_keys(list, others, max_keys)}" }
  }

  name_keys(list, side, max_keys)
}

fn name_keys(list: SliceKeys, side: RunSet, max_keys: Size) -> Text {
  if max_keys == 0 { return side.size().with_noun("key", "keys") }

  names = side.first_numbers(max_keys).map(at => list.keys.key_at(at)).join(", ")
  more = side.size() - max_keys
  if more > 0 { "{names} and {more.with_commas()} more" } else { names }
}

// What `has` means, for claims.
pub spec fn Block.holds(self, combination: [Text]) -> Bool {
  has_keys(@region, @lists, combination)
}

pub spec fn has_keys(region: Region, lists: [SliceKeys], combination: [Text]) -> Bool {
  combination.size == lists.size and every axis, list in lists {
    list.keys.position(combination[axis]) is some(at) and region.has_key(axis, at)
  }
}
