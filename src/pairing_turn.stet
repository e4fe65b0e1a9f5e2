// The player's turn at pairing the computer's wards.
import ./city { Party }
import ./command { Refusal }
import ./forecast { Outlook }
import ./pairs { Pairs }
import ./report
import ./ward_map { Districts, WardMap }
import ./wards { Ward, ward_name }

pub type PairingTurn { pub readonly map: WardMap, pub readonly pairs: Pairs, earlier: List<Pairs> }

pub fn PairingTurn.new(take map: WardMap) -> PairingTurn {
  PairingTurn { map, pairs: Pairs(), earlier: [] }
}

// Makes all of the pairs, or none if any is refused.
pub fn PairingTurn.join(edit self, wanted: [(Ward, Ward)]) {
  borders = @map.layout.borders()
  var pairs = @pairs, named = List<Ward>()
  for (one, other) in wanted {
    for ward in [one, other] {
      if named.has(ward) {
        fail Refusal { message: "Ward {ward_name(ward)} is named twice." }
      }

      named.push(ward)
    }

    if not borders[one][other] {
      fail Refusal {
        message: "Wards {ward_name(one)} and {ward_name(other)} don't share a border.",
      }
    }

    pairs = pairs.joining(one, other)
  }

  if pairs != @pairs { @earlier.push(replace(edit @pairs, pairs)) }
}

pub fn PairingTurn.undo(edit self) {
  @pairs = @earlier.pop() else fail Refusal { message: "There's nothing to undo." }
}

pub fn PairingTurn.finish(self) -> Districts {
  claim succeeds == ward_map.is_pairing(@map.layout, @pairs)
  claim if succeeds { result.map == @map and result.pairs == @pairs }

  @map.districts(@pairs) else fail Refusal { message: @status() }
}

fn PairingTurn.status(self) -> Text {
  singles = @pairs.singles().map(ward => "{ward_name(ward)}").join(" ")
  if singles.is_empty() {
    return "Every ward is paired. Type done to hold the election."
  }

  if @pairs.completions(@map.layout.borders()).is_empty() {
    return "{singles} can't all be paired now.\nType undo, or give a paired ward a new partner."
  }

  "Still to pair: {singles}."
}

pub fn PairingTurn.show(self, outlook: Outlook, player: Party) -> Text {
  report.district_board(outlook, player, @map.layout, @pairs) + "{@status()}\n"
}

// Lists the districts that could come next without stranding a ward, three to a line.
pub fn PairingTurn.options(self, outlook: Outlook, player: Party) -> Text {
  completions = @pairs.completions(@map.layout.borders())
  var open = completions.flat_map(pairs => pairs.list()).filter(pair => @pairs.is_single(pair.0))
  if open.is_empty() { return "{@status()}\n" }
  open.sort()
  open.dedup()

  var text = List.filled(min(open.size, 3), report.prospects_heading).join("    ") + "\n"
  for row in open.chunks(3) {
    cells = row.map(((one, other)) => report.prospects(outlook, player, @map.layout, one, other))
    text.add(cells.join("    ") + "\n")
  }

  text
}
