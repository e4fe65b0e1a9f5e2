// Wards that are joined in pairs, and a search for all the ways to pair them.
import ./wards { Borders, Ward, all_wards, ward_count }

// A pairing, which may be unfinished. A ward that's still single is its own partner.
pub type Pairs { pub readonly partner: [Ward; ward_count] }
  // No ward is in two pairs.
  claim every ward: Ward { @partner[@partner[ward]] == ward }

pub Pairs is Equal

pub fn Pairs.new() -> Pairs {
  claim every ward: Ward { result.partner[ward] == ward }

  Pairs { partner: [0, 1, 2, 3, 4, 5, 6, 7, 8, 9, 10, 11] }
}

pub fn Pairs.is_single(self, ward: Ward) -> Bool { @partner[ward] == ward }
pub fn Pairs.singles(self) -> List<Ward> { all_wards.filter(ward => @is_single(ward)) }

// Lists each pair once, with its earlier ward first.
pub fn Pairs.list(self) -> List<(Ward, Ward)> {
  all_wards.filter(ward => ward < @partner[ward]).map(ward => (ward, @partner[ward]))
}

// Pairs two wards, and leaves any former partner of theirs single.
pub fn Pairs.joining(self, one: Ward, other: Ward) -> Pairs {
  claim result.partner[one] == other

  var partner = @partner
  partner[@partner[one]] = @partner[one]
  partner[@partner[other]] = @partner[other]
  partner[one] = other
  partner[other] = one
  Pairs { partner }
}

// Each ward is paired with a neighbor, and the pairs that `start` has are kept.
pub spec fn finishes(pairs: Pairs, start: Pairs, borders: Borders) -> Bool {
  every ward: Ward {
    not pairs.is_single(ward)
      and borders[ward][pairs.partner[ward]]
      and (start.is_single(ward) or pairs.partner[ward] == start.partner[ward])
  }
}

// Returns every way to finish this pairing.
pub fn Pairs.completions(self, borders: Borders) -> List<Pairs> {
  claim every pairs: Pairs { result.has(pairs) == finishes(pairs, self, borders) }

  ward = @first_single() else {
    return if @follows(borders) { [self] } else { [] }
  }

  var found = List<Pairs>()
  for other in 0..ward_count {
    invariant every pairs: Pairs {
      found.has(pairs) == (finishes(pairs, self, borders) and pairs.partner[ward] < other)
    }

    if other != ward and @is_single(other) and borders[ward][other] {
      found.append(@joining(ward, other).completions(borders))
    }
  }

  found
}

fn Pairs.first_single(self) -> Ward? {
  for ward in 0..ward_count {
    if @is_single(ward) { return ward }
  }

  none
}

fn Pairs.follows(self, borders: Borders) -> Bool {
  for ward, partner in @partner {
    if not borders[ward][partner] { return false }
  }

  true
}
