// Makes the tables that several tests need. The tests make small ones, and the scripts in test/
// large ones.

import gaps { Table, only }
import random

// Returns names such as s0, s1 and s2, or just numbers if there's no prefix.
pub fn numbered(size: Size, prefix: Str = "", first: Size = 0) -> List<Text> {
  List.filled_by(size, at => "{prefix}{first + at}")
}

// Has no values. Key n is named "n", and so is list n unless the lists are given names.
pub fn table_of(sizes: [Size], names: List<Text>? = none) -> Table<Int> {
  lists = names else numbered(sizes.size)
  var made = Table<Int>.new(lists)
  for at, list in lists { made.add_keys(list, numbered(sizes[at])) }
  made
}

pub fn translations() -> Table<Text> {
  var texts = Table<Text>.new(["message", "language"])
  texts.add_keys("message", ["hello", "bye", "logo"])
  texts.add_keys("language", ["en", "fr"])
  texts
}

// The lists in the order that they're declared, and whether their keys are added out of order. In
// a layout's tables, a key is its list's initial and a number, such as s7.
pub data Layout { lists: List<Text>, is_shuffled: Bool = false }

// Returns every order of these lists, with the keys in order and out of order.
pub fn layouts_of(lists: [Text]) -> List<Layout> {
  var orders: List<List<Text>> = [[]]
  for _ in lists {
    orders = orders.flat_map(
      order => lists.filter(list => not order.has(list)).map(list => order + [list])
    )
  }

  orders.flat_map(order => [false, true].map(is_shuffled => Layout { lists: order, is_shuffled }))
}

fn Layout.table(self, sizes: [(Str, Size)]) -> Table<Int> {
  var made = Table<Int>.new(@lists), rng = random.new(0)
  for (list, size) in sizes {
    var keys = numbered(size, list[..1])
    if @is_shuffled { rng.shuffle(edit keys) }
    made.add_keys(list, keys)
  }

  made
}

// Has a value wherever `lacks(store, week)` is false. A list with another name has three keys,
// which make no difference.
pub fn Layout.reports(self, stores: Size, weeks: Size, lacks: fn(Int, Int) -> Bool) -> Table<Int> {
  further = @lists.filter(list => list != "store" and list != "week")
  var made = @table([("store", stores), ("week", weeks)])
  for list in further { made.add_keys(list, numbered(3, list[..1])) }

  for store in 0..stores {
    for week in 0..weeks {
      if lacks(store, week) { continue }

      var combinations: List<List<Text>> = [[]]
      for list in @lists {
        keys: List<Text> = match list {
          "store" => ["s{store}"]
          "week" => ["w{week}"]
          else => made.keys(list)
        }

        combinations = combinations.flat_map(start => keys.map(key => start + [key]))
      }

      for combination in combinations { made.put(combination, 1) }
    }
  }

  made
}

// In the tables below, each student, store or product has an exemption of its own.

// Each student takes five courses, and has every grade but (s7, c7).
pub fn Layout.grades(self, students: Size, courses: Size) -> Table<Int> {
  var made = @table([("student", students), ("course", courses)])
  for at, student in numbered(students, "s") {
    taken = List.filled_by(5, j => "c{(at + j * (1 + at / courses)) % courses}")
    made.exempt("not enrolled", only("student", [student]).except("course", taken))
    for course in taken {
      if student == "s7" and course == "c7" { continue }
      made.put(if @lists[0] == "student" { [student, course] } else { [course, student] }, 1)
    }
  }

  made
}

// Each store stocks its own fifth of the products, and closes for two of 104 weeks.
pub fn Layout.ranges(self, stores: Size, products: Size) -> Table<Int> {
  var made = @table([("store", stores), ("product", products), ("week", 104)])
  for at, store in numbered(stores, "s") {
    stocked = List.filled_by(products / 5, j => "p{(at + j * (10 * at + 3)) % products}")
    made.exempt("not stocked", only("store", [store]).except("product", stocked))
    made.exempt("closed", only("store", [store])
      .only("week", ["w{at % 52}", "w{52 + at / 20 % 52}"]))
  }

  made
}

// Each store and each product trades for its own span of 520 weeks.
pub fn Layout.spans(self, stores: Size, products: Size) -> Table<Int> {
  var made = @table([("store", stores), ("product", products), ("week", 520)])
  weeks = numbered(520, "w")
  for (list, size) in [("store", stores), ("product", products)] {
    for at, key in numbered(size, list[..1]) {
      first = 37 * at % 520
      span = weeks[first..min(520, first + 26 + at % 251)]
      made.exempt("not trading", only(list, [key]).except("week", span))
    }
  }

  made
}

// Each store is exempt for the weeks before it opens.
pub fn Layout.openings(self, stores: Size, weeks: Size) -> Table<Int> {
  var made = @table([("store", stores), ("week", weeks)])
  all_weeks = numbered(weeks, "w")
  for at, store in numbered(stores, "s") {
    made.exempt("not open yet", only("store", [store]).only("week", all_weeks[..at % weeks]))
  }

  made
}
