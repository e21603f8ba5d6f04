// What can be wrong with a stow. Each kind is found in the order that the boxes were listed.
import ./codes { Code, share_a_bay }
import ./stows { Stow }

// Two boxes that need the same space. `fore` has the lower bay number.
pub data Overlap { fore: Code, aft: Code }

// Returns the codes that were listed more than once.
pub fn repeated(stow: Stow) -> List<Code> {
  claim every code: Code { result.has(code) == (stow.count(code) > 1) }

  stow.counts.keys().filter(code => stow.count(code) > 1)
}

pub fn overlaps(stow: Stow) -> List<Overlap> {
  claim every fore: Code, aft: Code {
    result.has(Overlap { fore, aft }) == (stow.has(fore) and overlaps_from_aft(stow, fore, aft))
  }

  stow.counts.keys().flat_map(code => overlaps_aft_of(stow, code))
}

fn overlaps_aft_of(stow: Stow, code: Code) -> List<Overlap> {
  claim every overlap: Overlap {
    result.has(overlap) == (overlap.fore == code and overlaps_from_aft(stow, code, overlap.aft))
  }

  stow.abreast(code, code.row, code.tier)
    .filter(other => other.bay > code.bay)
    .map(other => Overlap { fore: code, aft: other })
}

spec fn overlaps_from_aft(stow: Stow, fore: Code, aft: Code) -> Bool {
  stow.has(aft)
    and fore.bay < aft.bay
    and fore.row == aft.row
    and fore.tier == aft.tier
    and share_a_bay(fore, aft)
}
