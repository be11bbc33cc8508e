// A block of a gap summary or an overview, in the caller's own keys.

import ./key_list { KeyList }
import ./problem { Problem }
import ./region { Region, volume_of }
import ./run_set { Run, RunSet, covers, length_of }
import ./selection { Condition, Selection }
import ./sequence { has_no_repeats }
import ./wording { quote_if_unclear }

// The keys of one list that a summary is about. A region's numbers are positions in `keys`.
// `breaks` has the positions just before which the slice skips a key that's in use.
pub data SliceKeys { list: Text, keys: Set<Text>, is_whole_list: Bool, breaks: RunSet }

pub fn SliceKeys.new(list: KeyList, ids: [Size]) -> SliceKeys {
  proved require has_no_repeats(ids)

  claim result.list == list.name and list.are_keys_of(result.keys, ids)
  claim every at: Int { result.breaks.holds(at) == skips_key_before(list, ids, at) }

  SliceKeys {
    list: list.name,
    keys: list.keys_at(ids),
    is_whole_list: ids.size == list.in_use_count(),
    breaks: breaks_in(list, ids),
  }
}

fn breaks_in(list: KeyList, ids: [Size]) -> RunSet {
  claim every at: Int { result.holds(at) == skips_key_before(list, ids, at) }

  var breaks = List<Size>()
  for at in 1..ids.size {
    invariant every done: Int {
      (any each in breaks { each == done }) == (done < at and skips_key_before(list, ids, done))
    }

    if any id in ids[at - 1] + 1..ids[at] { list.is_in_use(id) } { breaks.push(at) }
  }

  RunSet.of(breaks)
}

// Every combination of some keys from each list. It's a snapshot, which later changes to the table
// don't affect. A summary's blocks share one copy of the keys.
pub type Block { lists: Frozen<List<SliceKeys>>, region: Region, pub readonly size: Int }

// Returns the largest block first. Blocks of one size are in the order of their first combinations.
pub fn blocks_of(take lists: List<SliceKeys>, take regions: List<Region>) -> List<Block> {
  claim are_blocks_of(result, old lists, old regions)
  claim every j in 0..result.size {
    every i in 0..j { result[i].size >= result[j].size }
  }

  var blocks = blocks_in_order(lists, regions)

  // The second sort is stable, so blocks of one size keep the order of the first.
  blocks.sort_by(block => block.region.first_cell())
  blocks.sort_by_int(block => -block.size)
  blocks
}

// Returns a block for each region, in the same order.
pub fn blocks_in_order(take lists: List<SliceKeys>, regions: [Region]) -> List<Block> {
  claim are_blocks_of(result, old lists, regions)
  claim result.size == regions.size
    and every at, block in result { is_made_of(block, old lists, regions[at]) }

  shared_lists = Frozen.of(lists)
  regions.map(region => Block { lists: shared_lists, region, size: region.size() })
}

// Returns the block's keys of one list, in that list's order.
pub fn Block.keys(self, list: Str) -> List<Text> fails Problem {
  claim succeeds == @list_names().has(list)
  claim every axis, name in @list_names() {
    if @is_valid() and name == list { succeeds and @has_side(axis, result) }
  }

  @keys_at(@lists.find_where(each => each.list == list) else fail :unknown_list(list))
}

pub fn Block.has(self, combination: [Text]) -> Bool {
  claim result == @holds(combination)

  combination.size == @lists.size and every axis, list in @lists {
    list.keys.position(combination[axis]) is some(at) and @region.sides[axis].has(at)
  }
}

// Selects just this block's combinations, and so none with a key that's added later.
pub fn Block.selection(self) -> Selection {
  claim result.conditions.size == @list_names().size
    and every axis, condition in result.conditions {
      condition.list == @list_names()[axis]
        and condition.kind == :only
        and (not @is_valid() or @has_side(axis, condition.keys))
    }

  conditions = List.filled_by(@lists.size, axis => {
    Condition { list: @lists[axis].list, kind: :only, keys: @keys_at(axis) }
  })

  Selection { conditions }
}

fn Block.keys_at(self, axis: Size) -> List<Text> {
  claim if @is_valid() { @has_side(axis, result) }

  @region.sides[axis].numbers().map(at => copy @lists[axis].keys.key_at(at))
}

// Returns one line, such as "message: all but logo; language: de, fr (58 missing)". If a list has
// more than `max_keys` keys to name, it writes at most that many single keys and runs, such as "w60
// to w102", and says how many keys remain. A key that could be misread is quoted.
pub fn Block.describe(self, max_keys: Size = 5) -> Text {
  sides = List.filled_by(@lists.size, axis => {
    list = @lists[axis]
    "{quote_if_unclear(list.list)}: {describe_side(list, @region.sides[axis], max_keys)}"
  })

  "{sides.join("; ")} ({@size.with_commas()} missing)"
}

pub Block is Shown {
  fn text(self) -> Text { @describe() }
}

fn describe_side(list: SliceKeys, side: RunSet, max_keys: Size) -> Text {
  // In a slice that leaves out some of the list, "all" would claim gaps that weren't looked at.
  if list.is_whole_list and side.size() > 1 {
    others = side.complement(list.keys.size)
    if others.is_empty() { return "all {side.size().with_commas()}" }
    if 2 * others.size() < side.size() { return "all but {name_keys(list, others, max_keys)}" }
  }

  name_keys(list, side, max_keys)
}

fn name_keys(list: SliceKeys, side: RunSet, max_keys: Size) -> Text {
  if max_keys == 0 { return side.size().with_noun("key", "keys") }

  spans = first_spans(side, list.breaks, max_keys)
  names = spans.map(span => name_span(list, span)).join(", ")
  more = side.size() - spans.sum(span => span.end - span.start)
  if more > 0 { "{names} and {more.with_commas()} more" } else { names }
}

fn name_span(list: SliceKeys, span: Run) -> Text {
  first = quote_if_unclear(list.keys.key_at(span.start))
  if span.end - span.start == 1 { return first }
  "{first} to {quote_if_unclear(list.keys.key_at(span.end - 1))}"
}

const shortest_run = 3

// Returns what a description has room for. Each span is a single key, or a run of keys.
fn first_spans(side: RunSet, breaks: RunSet, room: Size) -> List<Run> {
  claim result.size <= room
  claim every span in result {
    span.end - span.start == 1 or (span.end - span.start >= 3 and length_of(side.runs) > room)
  }

  // A run takes in no key that isn't meant, whether or not the slice has that key.
  claim every span in result {
    (every at in span.start..span.end { side.holds(at) })
      and every at in span.start + 1..span.end { not breaks.holds(at) }
  }

  // The spans are in order, and a key is only left unnamed once they've used up the room.
  claim every j in 0..result.size {
    every i in 0..j { result[i].end <= result[j].start }
  }

  claim every at: Int {
    if side.holds(at) and not covers(result, at) {
      result.size == room and every span in result { span.end <= at }
    }
  }

  all_fit = side.size() <= room
  var spans = List<Run>()
  for index, run in side.runs {
    invariant every at: Int { covers(spans, at) == covers(side.runs[..index], at) }
    invariant every span in spans { index > 0 and span.end <= side.runs[index - 1].end }

    var start = run.start
    while start < run.end {
      invariant run.start <= start <= run.end and every span in spans { span.end <= start }
      invariant every at: Int { covers(spans, at) == (side.holds(at) and at < start) }

      if spans.size == room { return spans }

      longest = Run { start, end: min(run.end, breaks.first_after(start) else run.end) }
      span = if all_fit or longest.end - start < shortest_run { Run.of(start) } else { longest }
      spans.push(span)
      start = span.end
    }
  }

  spans
}

// The definitions below are for claims.

// Whether the list has a key in use between the one at this position and the one before it.
spec fn skips_key_before(list: KeyList, ids: [Size], at: Int) -> Bool {
  1 <= at < ids.size
    and any id, key in list.all_keys() { ids[at - 1] < id < ids[at] and list.uses(key) }
}

pub spec fn Block.list_names(self) -> [Text] { @lists.map(each => each.list) }

pub spec fn Block.has_key(self, axis: Int, key: Str) -> Bool {
  0 <= axis < @lists.size
    and @lists[axis].keys.position(key) is some(at)
    and @region.has_key(axis, at)
}

// Whether these are the block's keys of one list, each just once.
pub spec fn Block.has_side(self, axis: Int, keys: [Text]) -> Bool {
  has_no_repeats(keys)
    and keys.size == length_of(@region.runs_on(axis))
    and every key: Text { keys.has(key) == @has_key(axis, key) }
}

pub spec fn is_made_of(block: Block, lists: [SliceKeys], region: Region) -> Bool {
  identical(block.lists.value, lists)
    and identical(block.region, region)
    and block.size == volume_of(region.sides)
}

// Whether the blocks stand for these regions, in any order.
pub spec fn are_blocks_of(blocks: [Block], lists: [SliceKeys], regions: [Region]) -> Bool {
  (every block in blocks {
    any region in regions { is_made_of(block, lists, region) }
  })
    and every combination: List<Text> {
      blocks.count(block => block.holds(combination))
        == regions.count(region => has_keys(region, lists, combination))
    }
}

// Each block of a summary is valid. As a claim on the type, that would take a `proved require` on
// `blocks_of`, which every importer would have to prove again.
pub spec fn Block.is_valid(self) -> Bool {
  has_no_repeats(@list_names())
    and @region.sides.size == @lists.size
    and every axis, list in @lists { @region.fits_on(axis, list.keys.size) }
}

// What `has` means.
pub spec fn Block.holds(self, combination: [Text]) -> Bool {
  has_keys(@region, @lists, combination)
}

pub spec fn has_keys(region: Region, lists: [SliceKeys], combination: [Text]) -> Bool {
  combination.size == lists.size and every axis, list in lists {
    list.keys.position(combination[axis]) is some(at) and region.has_key(axis, at)
  }
}
