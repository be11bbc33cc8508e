// Tables in which each student, store or product has an exemption of its own. The tests make small
// ones, and test/exemptions.stet large ones. A key is its list's initial and a number, such as s7.

import gaps { Table, only }
import random

// The lists in the order that they're declared, and whether their keys are added out of order.
pub data Layout { lists: List<Text>, is_shuffled: Bool = false }

pub fn keys_of(list: Str, size: Size) -> List<Text> {
  List.filled_by(size, number => "{list[..1]}{number}")
}

fn Layout.table(self, sizes: [(Str, Size)]) -> Table<Int> {
  var made = Table<Int>.new(@lists), rng = random.new(0)
  for (list, size) in sizes {
    var keys = keys_of(list, size)
    if @is_shuffled { rng.shuffle(edit keys) }
    made.add_keys(list, keys)
  }

  made
}

// Each student takes five courses, and has every grade but (s7, c7).
pub fn Layout.grades(self, students: Size, courses: Size) -> Table<Int> {
  var made = @table([("student", students), ("course", courses)])
  for at, student in keys_of("student", students) {
    taken = List.filled_by(5, j => "c{(at + j * (1 + at / courses)) % courses}")
    made.exempt("not enrolled", only("student", [student]).except("course", taken))
    for course in taken {
      if student == "s7" and course == "c7" { continue }
      made.put(if @lists[0] == "student" { [student, course] } else { [course, student] }, 1)
    }
  }

  made
}

// Each store is exempt for the weeks before it opens.
pub fn Layout.openings(self, stores: Size, weeks: Size) -> Table<Int> {
  var made = @table([("store", stores), ("week", weeks)])
  all_weeks = keys_of("week", weeks)
  for at, store in keys_of("store", stores) {
    made.exempt("not open yet", only("store", [store]).only("week", all_weeks[..at % weeks]))
  }

  made
}
