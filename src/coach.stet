// Explains the choices to the player, using only what's known before the night.
import ./changes
import ./city { Party }
import ./computer { Level }
import ./forecast { Outlook }
import ./grid { block_name }
import ./limit { Limit }
import ./mender
import ./pairs { Pairs }
import ./report { chance, pair_name, pair_names }
import ./stakes { Chances, Stakes }
import ./strategy
import ./ward_map { Districts, WardMap }
import ./wards { Layout, ward_name }

fn expectation(outlook: Outlook, player: Party, districts: Districts) -> Text {
  own = strategy.expected_seats(outlook, player, districts)
  theirs = strategy.expected_seats(outlook, player.rival(), districts)
  "{own.to_fixed(2)} seats to their {theirs.to_fixed(2)}"
}

// Describes how the computer has paired the player's map.
pub fn review_map(outlook: Outlook, player: Party, districts: Districts) -> Text {
  ways = districts.map.pairings.size.with_noun("pairing", "pairings")
  "The {player.rival().title} weighed {ways}, and chose {pair_names(districts.pairs)}.\n"
    + "You can expect {expectation(outlook, player, districts)}.\n"
}

// Shows the strongest answer to a map that the player is still drawing.
pub fn preview(outlook: Outlook, player: Party, map: WardMap) -> Text {
  reply = strategy.best_reply(outlook, player.rival(), map)
  report.district_board(outlook, player, map.layout, reply.pairs)
    + "If the {player.rival().title} pair it this way, which is their best, you can expect\n"
    + "{expectation(outlook, player, reply)}.\n"
}

pub fn drawing_hint(outlook: Outlook, player: Party, map: WardMap) -> Text {
  found = changes.best_single_change(outlook, player, map) else {
    kinds = if map.limit is none { "block" } else { "block or swap" }
    return "No single {kinds} improves this map, but moving several might.\n"
  }

  command = match found.change {
    :assign(block, ward) => "{ward_name(ward)} {block_name(block)}"
    :swap(one, other) => "swap {block_name(one)} {block_name(other)}"
  }

  reply = strategy.best_reply(outlook, player.rival(), found.map)
  "Try {command}. You could then expect {expectation(outlook, player, reply)}.\n"
}

// Suggests the best of the nearest lawful maps, or is none unless the draft's only faults are its
// households. A tight limit leaves so few lawful maps that the player might never find one.
pub fn mending_hint(outlook: Outlook, player: Party, draft: Layout, limit: Limit?) -> Text? {
  if not ward_map.breaks_only_limit(draft, limit) { return none }

  mended = mender.best_mend_for_player(outlook, player, draft, limit)
  moved = draft.moves_to(mended.layout).with_noun("block", "blocks")
  reply = strategy.best_reply(outlook, player.rival(), mended)
  "Try map {mended.layout.letters()}.\n"
    + "That moves {moved}, the fewest that can bring every ward into range.\n"
    + "You could then expect {expectation(outlook, player, reply)}.\n"
}

// Suggests a pair from a best pairing, choosing the one that keeps most of the player's pairs.
pub fn pairing_hint(stakes: Stakes, map: WardMap, so_far: Pairs) -> Text {
  // Any answer but a suggestion means that the pairing can't be beaten. It's put this way around so
  // that rewording the answers can break the proof, but can't leave the claim saying nothing.
  claim if not result.starts_with("Try ") {
    map.districts(so_far) is some(chosen) and stakes.is_likeliest_to_win(chosen)
  }

  best = stakes.best_pairing(map, so_far)
  if best.pairs == so_far { return "No pairing has better odds than this one.\n" }

  missing = best.pairs.list().filter(pair => not so_far.list().has(pair))
  (one, other) = missing.first() else panic("the best pairing isn't the player's")
  "Try {pair_name(one, other)}.\n"
}

// Sets the player's pairing beside the one that the computer anticipated, and the best there was.
pub fn review_pairing(stakes: Stakes, level: Level, chosen: Districts) -> Text {
  anticipated = computer.pair(level, stakes.outlook, stakes.player, chosen.map).pairs
  var text = "The {stakes.player.rival().title} drew this map expecting "
  text += if anticipated == chosen.pairs { "just that pairing" } else { pair_names(anticipated) }
  text += ".\nYou can expect {expectation(stakes.outlook, stakes.player, chosen)}.\n"
  text + judgment(stakes, chosen)
}

fn judgment(stakes: Stakes, chosen: Districts) -> Text {
  // Unless it names a better pairing, there's none. This is the same way around as the hint's
  // claim.
  claim if not result.starts_with("The best was ") { stakes.is_likeliest_to_win(chosen) }

  best = stakes.best_pairing(chosen.map, Pairs())
  top = stakes.merit(best)
  own = stakes.merit(chosen)
  if own == top { return "No pairing had better odds than yours.\n" }

  seats = expectation(stakes.outlook, stakes.player, best)
  text = "The best was {pair_names(best.pairs)}, for {seats}.\n"
  (some(its), some(yours)) = (top.chances, own.chances) else return text
  text + chances_missed(its, yours, stakes.outlook.night_count())
}

// It's empty if the best pairing only had a larger expected lead.
fn chances_missed(top: Chances, own: Chances, nights: Int) -> Text {
  (ending, its, yours) = if top.won > own.won {
    ("winning", top.won, own.won)
  } else if top.drawn > own.drawn {
    ("drawing", top.drawn, own.drawn)
  } else {
    return ""
  }

  "Its chance of {ending} the duel was {chance(its, nights)}, "
    + "and yours was {chance(yours, nights)}.\n"
}
