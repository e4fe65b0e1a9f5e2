// Duels with `--inherit`. The hint for mending a map is tested with the coach's other advice.
import ./city { Party }
import ./computer { Level }
import ./duel {
  Duel, Role, current_layout, new_duel, outlook_in, play_turn, reach_second_election, seats_in,
}
import ./election
import ./guide
import ./limit { Percent }
import ./samples { ladder, lead_if_nobody_moves }
import ./strategy
import ./ward_map { WardMap }
import ./wards { Layout, Ward }

fn wrens_lead(duel: Duel, layout: Layout) -> F64 {
  strategy.secured_lead(outlook_in(duel), :wrens, WardMap.accept(layout))
}

test "the rules end with inheriting, and under a limit, with mending" {
  (limit, mending) =
    each((none, ""), (Percent.of(20), "Any wards that are out of range by then must be mended.\n"))
  var duel = new_duel(2, :pair, :normal, limit: limit, inherits: true)
  expect duel.respond("rules").ends_with("\nwith its wards but not its pairs.\n{mending}")
}

test "the player inherits the map that has just voted, and may hand it in as it is" {
  var duel = new_duel(2, :pair, :normal, inherits: true)
  first_map = samples.layout_of("AABBCD EABCCD EEBFFD GHHIJJ GGIIJK LLIKKK")
  expect current_layout(duel) == first_map
  briefing = reach_second_election(edit duel, "AE BC DF GH IL JK")
  expect briefing.lines()[1..3] == ["Your draft is the map from the first election.", ""]
  expect not briefing.contains("clerk") and current_layout(duel) == first_map
  expect briefing.contains("This map is lawful, and can be paired in 10 ways.")
  expect duel.respond("undo") == "There's nothing to undo.\n"

  board = duel.respond("show")
  expect duel.respond("hint") == "Try H a4. You could then expect 2.71 seats to their 3.02.\n"
  expect duel.respond("H a4") != board
  expect duel.respond("undo") == board
  results = duel.respond("done")
  expect results.contains("You can expect 2.19 seats to their 3.70.")
  expect Party.all.map(party => election.seats_won(seats_in(duel)[6..], party)) == [2, 4]
  expect results.ends_with("The Wrens win the duel, 7 seats to 4.\n")
}

test "unless the map is inherited, the clerk makes the second draft" {
  var duel = new_duel(2, :pair, :normal)
  expect reach_second_election(edit duel, "AE BC DF GH IL JK")
    .contains("The city clerk has made you a draft")
  expect current_layout(duel) == samples.layout_of("ABBBCC AADDEC FFFDEE GHHIJJ GHIIKL GHKKKL")
}

const kind_to_wrens = "ABCCDE ABBBDE FFGGDD HFFIII HJJJKK HHJLLK"

test "the computer inherits the player's wards, but not their pairs" {
  var duel = new_duel(2, :draw, :normal, inherits: true), fresh = new_duel(2, :draw, :normal)
  briefing = reach_second_election(edit duel, "map {kind_to_wrens}")
  expect briefing.lines()[..3] == [
    "SECOND ELECTION. The Wrens have drawn the wards, and you pair them.",
    "They started from your map.",
    "",
  ]
  expect briefing.contains("Still to pair: A B C D E F G H I J K L.")
  inherited_lead = wrens_lead(duel, samples.layout_of(kind_to_wrens))
  expect inherited_lead.to_fixed(3) == "3.476"
    and wrens_lead(duel, current_layout(duel)) >= inherited_lead

  expect not reach_second_election(edit fresh, "map {kind_to_wrens}").contains("They started")
  expect wrens_lead(fresh, current_layout(fresh)).to_fixed(3) == "0.473"
}

test "the easy level inherits the map too" {
  var duel = new_duel(2, :draw, :easy, inherits: true), fresh = new_duel(2, :draw, :easy)
  _ = reach_second_election(edit duel, "map {kind_to_wrens}")
  _ = reach_second_election(edit fresh, "map {kind_to_wrens}")
  expect lead_if_nobody_moves(outlook_in(duel).city, :wrens, WardMap.accept(current_layout(duel)))
    >= 2
  expect lead_if_nobody_moves(outlook_in(fresh).city, :wrens, WardMap.accept(current_layout(fresh)))
    == 0
}

test "the computer improves on the map that it inherits" {
  set_time_limit(120s)
  var duel = new_duel(4, :draw, each(Level.normal, Level.hard), inherits: true)
  _ = reach_second_election(edit duel, "map {ladder().letters()}")
  d1_in_a = samples.layout_of("AAAABB CCCDDD EEEFFF GGGHHH IIIJJJ KKKLLL")
  expect wrens_lead(duel, ladder()).to_fixed(3) == "-2.698"
  expect wrens_lead(duel, d1_in_a).to_fixed(3) == "-1.286"
  expect wrens_lead(duel, current_layout(duel)) > wrens_lead(duel, ladder())
}

test "the player's letters are inherited, but the computer puts them in reading order" {
  var duel = new_duel(2, :draw, :easy, inherits: true)
  _ = reach_second_election(edit duel, "map LKJJIH LKKKIH GGFFII EGGDDD ECCCBB EECAAB")
  var letters = List<Ward>()
  for ward in current_layout(duel).ward_of { letters.push_unique(ward) }
  expect letters == wards.all_wards
}

test "under a limit, an inherited map that's still in range is lawful" {
  var duel = new_duel(2, :pair, :normal, limit: 50, inherits: true)
  first_map = samples.layout_of("ABCDDD ABCEEE BBFFFG HHHHIG JJJIIG KKJLLG")
  expect current_layout(duel) == first_map
  briefing = reach_second_election(edit duel, "AB CD EF GL HI JK")
  expect current_layout(duel) == first_map and not briefing.contains("out of range")
  expect briefing.contains("This map is lawful, and can be paired in 3 ways.")
}

test "the player can't hand in an inherited map that has drifted out of range" {
  var duel = new_duel(2, :pair, :normal, limit: 10, inherits: true)
  first_map = current_layout(duel)
  briefing = reach_second_election(edit duel)
  expect briefing.lines()[1] == "Your draft is the map from the first election."
  expect briefing.lines()[2].starts_with("It's out of range now")
  expect briefing.contains("40 to 49 households (within 11%).")
    and current_layout(duel) == first_map
  refusal = duel.respond(each("done", "test"))
  expect refusal.lines().all(line => line.ends_with("households, and must have 40 to 49."))
  expect briefing.contains(refusal) and seats_in(duel).size == 6
}

test "the computer says so when it had to mend the map that it inherited" {
  (limit, next_line) = each((20, "It was out of range by now, so they mended it first."), (50, ""))
  var duel = new_duel(2, :draw, :normal, limit: limit, inherits: true)
  expect reach_second_election(edit duel, "map {ladder().letters()}").lines()[1..3]
    == ["They started from your map.", next_line]
}

test "inheriting changes only the rules in the first election, and never the trends or the limit" (
  seed: Size,
  first_role: Role,
  limit: Percent?,
) {
  var duel = new_duel(seed, first_role, :easy, limit: limit, inherits: true)
  var fresh = new_duel(seed, first_role, :easy, limit: limit)
  explanation = "\n{guide.inheritance_rules(limit is not none)}"
  expect duel.respond("rules") == fresh.respond("rules") + explanation
  expect duel.opening().contains(explanation)
  expect duel.opening().replace(explanation, "") == fresh.opening()
  expect duel.opening().lines().all(line => line.char_count() <= 80)
  for line in ["hint", "help", "census"] { expect duel.respond(line) == fresh.respond(line) }
  expect play_turn(edit duel) == play_turn(edit fresh)

  briefing = duel.respond("")
  fresh_briefing = fresh.respond("")
  expect outlook_in(duel) == outlook_in(fresh)
  expect briefing.lines().filter(line => line.contains("within"))
    == fresh_briefing.lines().filter(line => line.contains("within"))
}
