// A slice's biggest gaps as blocks, and an account of the rest.

import ./block { Block }
import ./problem { Problem }
import ./wording { quote_if_unclear }

// It's a snapshot, which later changes to the table don't affect. `left_out` is the number of gaps
// that are in none of the blocks.
pub type Overview {
  pub readonly blocks: List<Block>,
  pub readonly left_out: Int,
  lists: List<Text>,
  key_counts: List<Int>,
}

pub fn overview_of(
  take blocks: List<Block>,
  left_out: Int,
  take lists: List<Text>,
  take key_counts: List<Int>,
) -> Overview {
  claim identical(result.blocks, old blocks) and result.left_out == left_out
  claim result.list_names() == old lists
  claim every axis, number in old key_counts { result.key_count_on(axis) == number }

  Overview { blocks, left_out, lists, key_counts }
}

// Returns how many of a list's keys have a gap that's left out.
pub fn Overview.left_out_key_count(self, list: Str) -> Int fails Problem {
  claim succeeds == @list_names().has(list)
  claim if succeeds {
    @list_names().find_where(name => name == list) is some(axis) and result == @key_count_on(axis)
  }

  @key_counts[@lists.find_where(name => name == list) else fail :unknown_list(list)]
}

// A line for each block, and then one such as "45 not shown (store: 1 key; week: 45 keys)".
pub Overview is Shown {
  fn text(self) -> Text {
    var lines = @blocks.map(block => block.describe())
    if @left_out > 0 {
      counts = List.filled_by(@lists.size, axis => {
        "{quote_if_unclear(@lists[axis])}: {@key_counts[axis].with_noun("key", "keys")}"
      })

      lines.push("{@left_out.with_commas()} not shown ({counts.join("; ")})")
    }

    if lines.is_empty() { "nothing missing" } else { lines.join("\n") }
  }
}

// The definitions below are for claims.

pub spec fn Overview.list_names(self) -> [Text] { @lists }

// What `left_out_key_count` means.
pub spec fn Overview.key_count_on(self, axis: Int) -> Int? { @key_counts.get(axis) }
