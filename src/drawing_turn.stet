// The player's turn at drawing wards. A draft may break the rules until it's handed in.
import ./city { Party }
import ./command { Refusal }
import ./forecast { Outlook }
import ./grid { Block }
import ./limit { Limit }
import ./report
import ./ward_map { MapFault, WardMap }
import ./wards { Layout, Ward, all_wards, fewest_blocks, most_blocks, ward_name }

pub type DrawingTurn {
  pub readonly draft: Layout,
  pub readonly limit: Limit?,
  earlier: List<Layout>,
}

pub fn DrawingTurn.new(draft: Layout, limit: Limit? = none) -> DrawingTurn {
  DrawingTurn { draft, limit, earlier: [] }
}

pub fn DrawingTurn.assign(edit self, ward: Ward, blocks: [Block]) {
  var layout = copy @draft
  for block in blocks { layout.ward_of[block] = ward }
  @redraw(layout)
}

pub fn DrawingTurn.redraw(edit self, layout: Layout) {
  if layout != @draft { @earlier.push(replace(edit @draft, layout)) }
}

pub fn DrawingTurn.undo(edit self) {
  @draft = @earlier.pop() else fail Refusal { message: "There's nothing to undo." }
}

// A refusal names every ward that needs mending, and not just the first.
pub fn DrawingTurn.finish(self) -> WardMap {
  claim succeeds == ward_map.is_lawful_map(@draft, @limit)
  claim if succeeds { result.layout == @draft and result.limit == @limit }

  WardMap.accept(@draft, @limit) catch fault {
    var faults = all_wards.filter_map(ward => {
      ward_map.shape_fault(@draft, ward) else ward_map.range_fault(@draft, ward, @limit)
    })

    faults.push_unique(fault)
    fail Refusal { message: faults.map(each => describe(each)).join("\n") }
  }
}

fn describe(fault: MapFault) -> Text {
  match fault {
    :wrong_size(ward, blocks) => "Ward {ward_name(ward)} has {blocks.with_noun("block", "blocks")}"
      + ", and must have {fewest_blocks} to {most_blocks}."
    :in_pieces(ward) => "Ward {ward_name(ward)} isn't in one piece."
    :out_of_range(ward, households, fewest, most) => "Ward {ward_name(ward)} has "
      + "{households.with_noun("household", "households")}, and must have {fewest} to {most}."
    :cannot_be_paired => "These wards can't all be paired with neighbors."
  }
}

fn DrawingTurn.status(self) -> Text {
  map = @finish() catch refusal { return refusal.message }
  ways = map.pairings.size.with_noun("way", "ways")
  "This map is lawful, and can be paired in {ways}. Type done to hand it in."
}

pub fn DrawingTurn.show(self, outlook: Outlook, player: Party) -> Text {
  report.ward_board(outlook, player, @draft, @limit) + "{@status()}\n"
}
