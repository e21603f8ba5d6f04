// How row numbers lie across the ship. Seen from astern, they run 04 02 00 01 03, or 04 02 01 03
// where there's no center row.
import ./codes { TwoDigits }

pub type Side = port | starboard

pub fn all() -> List<TwoDigits> {
  claim every row: TwoDigits { result.has(row) }

  List.filled_by(100, row => TwoDigits(row))
}

// Returns none for the center row.
pub fn side_of(row: TwoDigits) -> Side? {
  if row == 0 { none } else if row % 2 == 1 { :starboard } else { :port }
}

// Counts outward from 1 on the row's own side.
pub fn rank(row: TwoDigits) -> Int { (row + 1) / 2 }

// How far the middle of a row is to starboard of the centerline, in halves of a box's width.
pub fn offset(row: TwoDigits, has_center_row: Bool) -> Int {
  claim if row % 2 == 1 { result > 0 }
  claim if row % 2 == 0 and row > 0 { result < 0 }

  // The two sides mirror each other, which is what lines a deck's rows up with its hold's.
  claim if row == 0 { result == 0 }
  claim if row is 1 | 2 {
    result.abs() == if has_center_row { 2 } else { 1 }
  }

  side = side_of(row) else return 0
  distance = box_width * rank(row) - if has_center_row { 0 } else { 1 }
  if side == :starboard { distance } else { -distance }
}

// In the units of `offset`.
pub const box_width = 2

// How far apart two rows are, in the units of `offset`.
pub fn distance(a: TwoDigits, b: TwoDigits, has_center_row: Bool) -> Int {
  (offset(a, has_center_row) - offset(b, has_center_row)).abs()
}

// One box's width toward `side`, in the units of `offset`.
pub spec fn step_toward(side: Side) -> Int {
  if side == :starboard { 2 } else { -2 }
}

// Returns the next row toward `side`, or none if it would need three digits.
pub fn beside(row: TwoDigits, side: Side, has_center_row: Bool) -> TwoDigits? {
  require has_center_row or row != 0
  claim every other: TwoDigits {
    (result == other)
      == ((has_center_row or other != 0)
        and offset(other, has_center_row) == offset(row, has_center_row) + step_toward(side))
  }

  if row == 0 {
    return if side == :starboard { 1 } else { 2 }
  }

  if side_of(row) == side { return TwoDigits.of(row + 2) }
  if row > 2 { return row - 2 }
  if has_center_row { 0 } else if row == 1 { 2 } else { 1 }
}

test "rows run across the centerline in their physical order" {
  has_center_row = each(true, false)
  order: List<TwoDigits> = if has_center_row { [6, 4, 2, 0, 1, 3, 5] } else { [6, 4, 2, 1, 3, 5] }
  for at in 1..order.size {
    expect beside(order[at - 1], :starboard, has_center_row) == order[at]
    expect beside(order[at], :port, has_center_row) == order[at - 1]
  }
}

expect beside(99, :starboard, true) is none
expect beside(98, :port, true) is none
