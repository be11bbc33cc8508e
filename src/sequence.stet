// Helpers for plain lists.

pub fn indexes(size: Size) -> List<Size> { List.filled_by(size, index => Size(index)) }

pub spec fn has_no_repeats<T: Exact>(items: [T]) -> Bool {
  every j in 0..items.size {
    every i in 0..j { items[i] != items[j] }
  }
}
