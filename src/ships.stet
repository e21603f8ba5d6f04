// A ship's slots, covers and bulkheads, and the rules that hold of every ship.
part ships/building, ships/covers, ships/refusals, ships/slots

import ./blocks { Block }
import ./codes { Code, End, TwoDigits, fills, tier_step }
import ./rows

pub table Level | words: Str {
  hold          | "in the hold"
  deck          | "on deck"
}

// The numbers from `first` to `last`, both included.
pub data Span { first: TwoDigits, last: TwoDigits } where first <= last

pub spec fn Span.has(self, number: Int) -> Bool { @first <= number <= @last }
pub spec fn Span.has_short_bay(self, bay: Int) -> Bool { @has(bay) and bay % 2 == 1 }

// A column of short slots, one above another.
data Stack { level: Level, bay: Int, row: Int }

// A hatch cover. Its name is its line of the profile, with single spaces.
pub data Cover { name: Text, block: Block }

pub type Ship {
  stacks: Map<Stack, Span> = Map(),          // The tiers of each stack.
  tiers: Map<Level, Span> = Map(),           // The lowest and highest tier of each level.
  pub readonly covers: List<Cover> = [],     // The hatch covers.
  pub readonly bulkheads: Set<Int> = Set(),  // The even bays that they rule out.
}
  // Every hold tier is below every deck tier, so a tier's number gives its height and its level.
  claim if @tiers.get(:hold) is some(hold) and @tiers.get(:deck) is some(deck) {
    hold.last < deck.first
  }

  // A level's tiers run from the bottom of its lowest stack to the top of its highest.
  claim every stack, tiers in @stacks {
    are_tiers(tiers)
      and @tiers.get(stack.level) is some(all)
      and all.first <= tiers.first
      and tiers.last <= all.last
  }

  claim every level, all in @tiers {
    (any stack, tiers in @stacks { stack.level == level and tiers.first == all.first })
      and any stack, tiers in @stacks { stack.level == level and tiers.last == all.last }
  }

  // Tiers are even, so the covers have a height of their own between the hold and the deck.
  claim every _, tiers in @tiers { are_tiers(tiers) }
  claim every cover in @covers {
    cover.block.code is none
      and @tiers.get(:deck) is some(deck)
      and cover.block.height == deck.first - 1
  }

  claim every cover in @covers {
    cover.block.fore_bay % 2 == 1
      and cover.block.aft_bay % 2 == 1
      and cover.block.fore_bay <= cover.block.aft_bay <= 99
      and cover.block.port_edge + rows.box_width <= cover.block.starboard_edge
  }

  // Two covers share at most one row in a bay, counting rows that the bay's deck lacks.
  claim every at, cover in @covers {
    every earlier in @covers[..at] {
      every bay: Int, a: TwoDigits, b: TwoDigits {
        if share_a_row(@stacks, cover.block, earlier.block, bay, a)
            and share_a_row(@stacks, cover.block, earlier.block, bay, b) {
          a == b
        }
      }
    }
  }

  // In no bay is one cover's whole width within another's.
  claim every at, cover in @covers {
    every earlier in @covers[..at] {
      not spans_the_width_of(cover.block, earlier.block)
        and not spans_the_width_of(earlier.block, cover.block)
    }
  }

  claim every bay in @bulkheads { bay % 2 == 0 }

spec fn are_tiers(tiers: Span) -> Bool {
  tiers.first >= 2 and tiers.first % 2 == 0 and tiers.last % 2 == 0
}
