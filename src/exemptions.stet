// A table's exemptions, with an index that finds the few that could cover a cell.

import ./region { Cell, Region, join_alike }
import ./region_index { RegionIndex }
import ./selection { Selection }
import ./slice { TableSlice }

pub data Exemption { reason: Text, selection: Selection }

// The region has the ids that the exemption covers. The index knows an exemption by its number,
// which stays the same when earlier ones are lifted.
pub data Exempted { exemption: Exemption, region: Region, number: Size }

// `all` is in the order that they were made.
pub type Exemptions { pub readonly all: List<Exempted>, index: RegionIndex }
  // The index misses no exemption.
  claim every each in @all { @index.finds(each.number, each.region) }
  claim every j in 0..@all.size {
    every i in 0..j { @all[i].number < @all[j].number }
  }

pub fn Exemptions.new(axes: Size) -> Exemptions { Exemptions { all: [], index: RegionIndex(axes) } }

pub fn Exemptions.add(edit self, take exemption: Exemption, take region: Region) {
  number: Size = if @all.last() is some(last) { last.number + 1 } else { 0 }
  @index.add(number, region)
  @all.push(Exempted { exemption, region, number })
}

// Removes the exemptions that have this reason, and returns how many there were.
pub fn Exemptions.lift(edit self, reason: Str) -> Int {
  claim result == (old @all).count(each => each.exemption.reason == reason)
  claim @all == (old @all).filter(each => each.exemption.reason != reason)

  var lifted = Map<Size, Region>()
  for each in @all {
    invariant every number, _ in lifted {
      any other in @all { other.number == number and other.exemption.reason == reason }
    }

    if each.exemption.reason == reason { lifted[each.number] = each.region }
  }

  @index.remove(lifted)
  size_before = @all.size
  @all.retain(each => each.exemption.reason != reason)
  size_before - @all.size
}

pub fn Exemptions.cover(self, cell: Cell) -> Bool {
  claim if every each in @all { each.region.sides.size == cell.size } { result == @hold(cell) }

  @index.any_at(cell, number => @numbered(number).region.has(cell))
}

fn Exemptions.numbered(self, number: Size) -> read Exempted {
  claim @all.has(result)
  claim every each in @all {
    if each.number == number { each == result }
  }

  @all[@all.partition_point(each => each.number < number)]
}

// Returns what's exempt in a slice, in the slice's own numbers.
pub fn Exemptions.regions_in(self, slice: TableSlice) -> List<Region> {
  claim every region in result { slice.has_room_for(region) }
  claim every cell: Cell {
    every ids: Cell {
      if slice.stands_for(cell, ids) {
        (any region in result { region.holds(cell) }) == @hold(ids)
      }
    }
  }

  var regions = List<Region>()
  for at, each in @all {
    invariant every cell: Cell {
      every ids: Cell {
        if slice.stands_for(cell, ids) {
          (any region in regions { region.holds(cell) })
            == any done in @all[..at] { done.region.holds(ids) }
        }
      }
    }

    if slice.region(each.region) is some(region) { regions.push(region) }
  }

  // A query's work grows with the product of the regions on different lists, so there must be few.
  axes = slice.axis_count()
  joined = join_alike(regions, axes)
  prove every region in joined { slice.has_room_for(region) } by {
    prove every axis in 0..axes {
      every run in region.runs_on(axis) { region.has_key(axis, run.end - 1) }
    }
  }

  joined
}

// What `cover` means, for claims.
pub spec fn Exemptions.hold(self, cell: [Size]) -> Bool {
  any each in @all { each.region.holds(cell) }
}
