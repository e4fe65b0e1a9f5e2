// Explains the choices to the player, using only what's known before the night.
import ./city { Party }
import ./computer { Level }
import ./forecast { Outlook }
import ./report { pair_names }
import ./strategy { Worth }
import ./ward_map { Districts }

fn expectation(outlook: Outlook, player: Party, districts: Districts) -> Text {
  own = strategy.expected_seats(outlook, player, districts)
  theirs = strategy.expected_seats(outlook, player.rival(), districts)
  "{own.to_fixed(2)} seats to their {theirs.to_fixed(2)}"
}

// Describes how the computer has paired the player's map.
pub fn review_map(outlook: Outlook, player: Party, districts: Districts) -> Text {
  ways = districts.map.pairings.size.with_noun("pairing", "pairings")
  "The {player.rival().title} weighed {ways}, and chose {pair_names(districts.pairs)}.\n"
    + "You can expect {expectation(outlook, player, districts)}.\n"
}

// Sets the player's pairing beside the one that the computer anticipated, and the best there was.
pub fn review_pairing(outlook: Outlook, player: Party, level: Level, chosen: Districts) -> Text {
  anticipated = computer.pair(level, outlook, player, chosen.map).pairs
  var text = "The {player.rival().title} drew this map expecting "
  text += if anticipated == chosen.pairs { "just that pairing" } else { pair_names(anticipated) }
  text += ".\nYou can expect {expectation(outlook, player, chosen)}.\n"

  worth = Worth.expected(outlook, player, chosen.map)
  best = strategy.best_districts(chosen.map, worth)
  if worth.total(chosen.pairs) == worth.total(best.pairs) {
    return text + "No pairing had better odds than yours.\n"
  }

  text + "The best was {pair_names(best.pairs)}, for {expectation(outlook, player, best)}.\n"
}
