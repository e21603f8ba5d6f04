// How row numbers lie across the ship. Seen from astern, they run 04 02 00 01 03, or 04 02 01 03
// where there's no center row.
import ./codes { TwoDigits }

pub type Side = port | starboard

// Returns none for the center row.
pub fn side_of(row: TwoDigits) -> Side? {
  if row == 0 { none } else if row % 2 == 1 { :starboard } else { :port }
}

// Counts outward from 1 on the row's own side.
pub fn rank(row: TwoDigits) -> Int { (row + 1) / 2 }
