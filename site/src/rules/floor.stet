// How high each column floats, and how the huts slide over them.
import ./words { Upright, word_size }

pub const full_buoyancy = 8
pub const lift = 3
pub const sag = 1
pub const hut_count = 3

pub type Column = Int where 0 <= it < word_size

// A column with no buoyancy is under water.
pub type Buoyancy = Int where 0 <= it <= full_buoyancy
pub type Floor = [Buoyancy; word_size]

// The column that each hut stands on, from left to right.
pub type Huts = [Column; hut_count]

pub const columns: [Column; word_size] = [0, 1, 2, 3, 4]

pub fn next_buoyancy(now: Buoyancy, upright: Upright) -> Buoyancy {
  claim if upright.is_word() { result == min(now + 3, 8) } else { result == max(now - 1, 0) }

  if upright.is_word() { min(now + lift, full_buoyancy) } else { max(now - sag, 0) }
}

pub spec fn are_apart(huts: Huts) -> Bool { huts[0] < huts[1] < huts[2] }

// Of the columns within a step of `from`, and strictly between `left` and `right`, none is soggier
// than `to`. If the hut has moved, it took the leftmost of the soggiest.
spec fn is_soggiest(to: Column, from: Column, floor: Floor, left: Int, right: Int) -> Bool {
  every other: Column {
    if left < other < right and (other - from).abs() <= 1 {
      floor[to] < floor[other] or (floor[to] == floor[other] and (to == from or to <= other))
    }
  }
}

// The huts take turns from the left, so one can slide into the place that another has just left.
pub fn slide(huts: Huts, floor: Floor) -> Huts {
  proved require are_apart(huts)
  claim are_apart(result)
  claim every hut in 0..hut_count {
    (from, to) = (huts[hut], result[hut])
    to == from or ((to - from).abs() == 1 and floor[to] < floor[from])
  }

  // On its turn, a hut is hemmed in by where the one on its left went, and where the next still is.
  claim is_soggiest(result[0], huts[0], floor, -1, huts[1])
  claim is_soggiest(result[1], huts[1], floor, result[0], huts[2])
  claim is_soggiest(result[2], huts[2], floor, result[1], word_size)

  var moved = huts
  for hut in 0..hut_count { moved[hut] = downhill(moved[hut], moved, floor) }

  moved
}

// The soggiest of a hut's own column and the free ones beside it. In a tie it stays if it can, and
// otherwise goes left.
fn downhill(from: Column, huts: Huts, floor: Floor) -> Column {
  claim result == from
    or ((result - from).abs() == 1 and not huts.has(result) and floor[result] < floor[from])
  claim every side: Column {
    if (side - from).abs() == 1 and not huts.has(side) { floor[result] <= floor[side] }
  }

  var lowest = from
  for step in [-1, 1] {
    side = Column.of(from + step) else continue
    if not huts.has(side) and floor[side] < floor[lowest] { lowest = side }
  }

  lowest
}
