// Why a line of a profile or a code is refused, and the words for it.
part of ships

pub type BadLayout =
  | even_bay
  | odd_tier
  | hold_not_below_deck
  | repeated(bay: Int, row: Int)
  | no_deck_row(bays: Span, row: Int)
  | no_deck_slots(bay: Int)
  | cover_out_of_line
  | covers_overlap(bay: Int)
  | cover_within_another(bay: Int)
  | odd_bulkhead
  | bulkhead_not_between_bays

pub BadLayout is Shown {
  fn text(self) -> Text {
    match self {
      :even_bay => "give the short bays, which have odd numbers"
      :odd_tier => "tiers have even numbers, from 02 up"
      :hold_not_below_deck => "every hold tier has to be below every deck tier"
      :repeated(bay, row) => "bay {bay.zero_pad(2)} row {row.zero_pad(2)} is already given"
      :no_deck_row(bays, row) if bays.first == bays.last =>
        "bay {bays.first.zero_pad(2)} has no row {row.zero_pad(2)} on deck"
      :no_deck_row(Span { first, last }, row) =>
        "bays {first.zero_pad(2)}-{last.zero_pad(2)} have no row {row.zero_pad(2)} on deck"
      :no_deck_slots(bay) => "bay {bay.zero_pad(2)} has no slots on deck"
      :cover_out_of_line => "only some of the cover's bays have a center row on deck"
      :covers_overlap(bay) =>
        "it overlaps an earlier cover by more than one row in bay {bay.zero_pad(2)}"
      :cover_within_another(bay) => "it overlaps an earlier cover in bay {bay.zero_pad(2)},"
        + " and a cover that's one row wide can't share its row"
      :odd_bulkhead => "a bulkhead takes the even number between two short bays"
      :bulkhead_not_between_bays => "a bulkhead needs slots in both bays beside it"
    }
  }
}

// Why a code names no place on a ship.
pub type Misfit = no_bay(Int) | no_slot(Int) | rows_out_of_line | crosses_bulkhead

pub Misfit is Shown {
  fn text(self) -> Text {
    match self {
      :no_bay(bay) => "the ship has no bay {bay.zero_pad(2)}"
      :no_slot(bay) => "bay {bay.zero_pad(2)} has no slot in that row and tier"
      :rows_out_of_line => "only one of its two bays has a center row, so their rows don't line up"
      :crosses_bulkhead => "there's a bulkhead between its two bays"
    }
  }
}
