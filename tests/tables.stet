// Tables in which each student, store or product has an exemption of its own. The tests make small
// ones, and test/exemptions.stet large ones. A key is its list's initial and a number, such as s7.

import gaps { Table, only }
import random

// The lists in the order that they're declared, and whether their keys are added out of order.
pub data Layout { lists: List<Text>, is_shuffled: Bool = false }

// Returns every order of these lists, with the keys in order and out of order.
pub fn layouts_of(lists: [Text]) -> List<Layout> {
  var orders: List<List<Text>> = [[]]
  for _ in lists {
    orders = orders.flat_map(
      order => lists.filter(list => not order.has(list)).map(list => order + [list])
    )
  }

  orders.flat_map(order => [false, true].map(is_shuffled => Layout { lists: order, is_shuffled }))
}

pub fn keys_of(list: Str, size: Size) -> List<Text> {
  List.filled_by(size, number => "{list[..1]}{number}")
}

fn Layout.table(self, sizes: [(Str, Size)]) -> Table<Int> {
  var made = Table<Int>.new(@lists), rng = random.new(0)
  for (list, size) in sizes {
    var keys = keys_of(list, size)
    if @is_shuffled { rng.shuffle(edit keys) }
    made.add_keys(list, keys)
  }

  made
}

// Each student takes five courses, and has every grade but (s7, c7).
pub fn Layout.grades(self, students: Size, courses: Size) -> Table<Int> {
  var made = @table([("student", students), ("course", courses)])
  for at, student in keys_of("student", students) {
    taken = List.filled_by(5, j => "c{(at + j * (1 + at / courses)) % courses}")
    made.exempt("not enrolled", only("student", [student]).except("course", taken))
    for course in taken {
      if student == "s7" and course == "c7" { continue }
      made.put(if @lists[0] == "student" { [student, course] } else { [course, student] }, 1)
    }
  }

  made
}

// Each store stocks its own fifth of the products, and closes for two of 104 weeks.
pub fn Layout.ranges(self, stores: Size, products: Size) -> Table<Int> {
  var made = @table([("store", stores), ("product", products), ("week", 104)])
  for at, store in keys_of("store", stores) {
    stocked = List.filled_by(products / 5, j => "p{(at + j * (10 * at + 3)) % products}")
    made.exempt("not stocked", only("store", [store]).except("product", stocked))
    made.exempt("closed", only("store", [store])
      .only("week", ["w{at % 52}", "w{52 + at / 20 % 52}"]))
  }

  made
}

// Each store and each product trades for its own span of 520 weeks.
pub fn Layout.spans(self, stores: Size, products: Size) -> Table<Int> {
  var made = @table([("store", stores), ("product", products), ("week", 520)])
  weeks = keys_of("week", 520)
  for (list, size) in [("store", stores), ("product", products)] {
    for at, key in keys_of(list, size) {
      first = 37 * at % 520
      span = weeks[first..min(520, first + 26 + at % 251)]
      made.exempt("not trading", only(list, [key]).except("week", span))
    }
  }

  made
}

// Each store is exempt for the weeks before it opens.
pub fn Layout.openings(self, stores: Size, weeks: Size) -> Table<Int> {
  var made = @table([("store", stores), ("week", weeks)])
  all_weeks = keys_of("week", weeks)
  for at, store in keys_of("store", stores) {
    made.exempt("not open yet", only("store", [store]).only("week", all_weeks[..at % weeks]))
  }

  made
}
