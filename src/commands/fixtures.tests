// The ships and helpers for the tests that run the real main on a simulated machine.
import server/scenarios
import ../main as tool

// The hold has a center row and the deck has none, so their rows are half a box apart.
pub const coverless = """
  hold bays 01-07 rows 00-02 tiers 02-06
  hold bays 01-07 rows 03-04 tiers 04-06
  deck bays 01-07 rows 01-06 tiers 82-86
  """

pub const fore_cover = "cover bays 01-03 from row 04 to row 03"
pub const aft_cover = "cover bays 05-07 from row 04 to row 03"
pub const long_cover = "cover bays 01-07 from row 04 to row 03"

// The two halves of the fore cover.
pub const port_cover = "cover bays 01-03 from row 04 to row 02"
pub const starboard_cover = "cover bays 01-03 from row 01 to row 03"

// The fore cover, written as if its rows went by number, which leaves out row 03.
pub const mistyped_cover = "cover bays 01-03 from row 01 to row 04"

pub const feeder = "{coverless}\n{fore_cover}\n{aft_cover}\nbulkhead bay 04"
pub const mistyped_feeder = "{coverless}\n{mistyped_cover}\n{aft_cover}\nbulkhead bay 04"
pub const without_aft_cover = "{coverless}\n{fore_cover}"

pub const narrow_bow = """
  hold bays 01-03 rows 01-02 tiers 02-04
  deck bays 01 rows 01-02 tiers 82-84
  deck bays 03 rows 01-04 tiers 82-84
  """

// Both levels have a center row, so these two covers meet under it.
pub const centered_rows = """
  hold bays 01-03 rows 00-04 tiers 02-04
  deck bays 01-03 rows 00-06 tiers 82-84
  """
pub const port_to_center = "cover bays 01-03 from row 04 to row 00"
pub const center_to_starboard = "cover bays 01-03 from row 00 to row 03"

pub fn two_rows(deck_tiers: Str) -> Text {
  """
    hold bays 01-03 rows 01-02 tiers 02-04
    deck bays 01-03 rows 01-02 tiers {deck_tiers}
    cover bays 01-03 from row 02 to row 01
    """
}

pub fn without_port_cover(hold_rows: Str) -> Text {
  """
    hold bays 01-03 rows {hold_rows} tiers 02-04
    deck bays 01-03 rows 01-04 tiers 82-84
    {starboard_cover}
    """
}

// A stow for the feeder.
pub const voyage = """
  060182:NLRTM 060184:NLRTM 060186:DEHAM 060002:DEHAM
  020002:NLRTM 020004:DEHAM 020006:NLRTM
  020382:NLRTM 020384:BEANR 010482 020582:DEHAM
  """

// Runs `scene` on a machine that has `profile` in a file named ship.
pub fn with_ship(profile: Str, scene: fn()) {
  scenarios.run(tool.main, autostart: false, files: [("ship", profile)], scene)
}

pub fn lines(texts: [Text]) -> Text { texts.map(text => "{text}\n").join("") }

pub fn no_cover_warning(place: Str) -> Text {
  "slots: don't rely on this list: no cover is over {place}\n"
}

pub fn exposed_row_warning(row: Int, bay: Int) -> Text {
  no_cover_warning("row {row.zero_pad(2)} in bay {bay.zero_pad(2)}")
}
