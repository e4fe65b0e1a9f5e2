import ./audit { Auditor }
import ./city { Votes }
import ./grid { Block }
import ./samples { ladder, lead_if_nobody_moves, uneven }
import ./wards { Layout, Ward, ward_name }

// Starting a duel, and looking inside it.

pub fn new_duel(
  seed: Size,
  first_role: Role,
  level: Level,
  player: Party = :otters,
  limit: Percent? = none,
  inherits: Bool = false,
) -> Duel {
  Duel(Setup { seed, player, level, first_role, limit, inherits })
}

// Returns the same duel, with other dice for the coming night.
pub fn with_another_night(duel: Duel, seed: Size) -> Duel {
  Duel { ..duel, setup: Setup { ..duel.setup, seed }, city_dice: random.new(seed) }
}

pub fn setup_in(duel: Duel) -> Setup { duel.setup }
pub fn outlook_in(duel: Duel) -> Outlook { duel.outlook }
pub fn seats_in(duel: Duel) -> List<Seat> { duel.seats }

pub fn drawing_turn_of(duel: Duel) -> DrawingTurn {
  if duel.phase is :drawing(turn) { turn } else { panic("it's not the player's turn to draw") }
}

pub fn pairing_turn_of(duel: Duel) -> PairingTurn {
  if duel.phase is :pairing(turn) { turn } else { panic("it's not the player's turn to pair") }
}

// The wards on the board, in either role.
pub fn current_layout(duel: Duel) -> Layout {
  if duel.phase is :drawing(turn) { turn.draft } else { pairing_turn_of(duel).map.layout }
}

// Playing it.

// Types this line and then `done`, and returns what the game then prints. With no line, it finishes
// the player's turn in some lawful way.
pub fn play_turn(edit duel: Duel, line: Str? = none) -> Text {
  if line is some(typed) {
    _ = duel.respond(typed)
  } else if duel.phase is :drawing(_) {
    _ = duel.respond("map {ladder().letters()}")

    // A limit may rule the ladder out, but never the clerk's draft.
    if duel.setup.limit is not none {
      while duel.respond("undo") != "There's nothing to undo.\n" {}
      mend_if_asked(edit duel)
    }
  } else {
    pair_if_asked(edit duel)
  }

  duel.respond("done")
}

// Plays the first turn in that way, and returns the briefing for the second election.
pub fn reach_second_election(edit duel: Duel, line: Str? = none) -> Text {
  _ = play_turn(edit duel, line)
  duel.respond("")
}

// Types the map's first pairing, if it's the player's turn to pair.
pub fn pair_if_asked(edit duel: Duel) {
  if duel.phase is :pairing(turn) { _ = duel.respond(report.pair_names(turn.map.pairings[0])) }
}

// Follows the hint for an inherited map that's out of range.
pub fn mend_if_asked(edit duel: Duel) {
  if not duel.respond("show").contains("households, and must have") { return }
  advice = suggested_line(duel.respond("hint")) else panic("there's a hint")
  expect duel.respond(advice).contains("This map is lawful")
}

// Types each hint back in, until there are no more.
pub fn follow_hints(edit duel: Duel) {
  while suggested_line(duel.respond("hint")) is some(advice) { _ = duel.respond(advice) }
}

// Reading what it prints.

// What a hint says to type, or none if it has no suggestion.
pub fn suggested_line(hint: Str) -> Text? { hint.strip_prefix("Try ")?.cut('.').0 }

pub fn before_the_night(text: Str) -> Str { text.cut_text("Overnight, the moving vans").0 }

// The course of a duel.

test "the roles reverse after the first election, and the second ends the duel" {
  first_role = each(Role.all)
  var duel = new_duel(1, first_role, :easy)
  expect (duel.phase is :drawing(_)) == (first_role == :draw)
  results = play_turn(edit duel)
  expect duel.seats.size == 6 and duel.respond("show").contains("District  Otters  Wrens")
  expect results.ends_with(duel.respond("AB"))

  expect duel.respond("").starts_with("SECOND ELECTION.")
  expect (duel.phase is :drawing(_)) == (first_role == :pair)
  expect play_turn(edit duel).ends_with(report.verdict(duel.seats, :otters))
  expect duel.is_over() and duel.seats.size == 12
}

test "the votes are counted after the move, and the second election starts from there" (
  seed: Size,
) {
  var duel = new_duel(seed, :pair, :easy)
  evening = copy duel.outlook
  turn = pairing_turn_of(duel)
  districts = turn.map.districts(turn.map.pairings[0]) else panic("it's lawful")
  _ = reach_second_election(edit duel)

  morning = duel.outlook.city
  expect duel.seats == election.count(districts, morning)
  for trend in evening.trends {
    gained =
      morning.blocks[trend.to].of(trend.party) - evening.city.blocks[trend.to].of(trend.party)
    expect trend.fewest <= gained <= trend.most
  }

  for block in grid.all_blocks {
    if evening.trends.any(trend => trend.from == block or trend.to == block) { continue }
    expect morning.blocks[block] == evening.city.blocks[block]
  }
}

// Plays both elections, and returns all that was printed about their results.
fn play_audited(take duel: Duel) -> Text {
  var printed = ""
  var auditor = Auditor(duel.outlook.city, duel.setup.player, duel.setup.limit)
  auditor.check_opening(duel.opening())
  for _ in 0..2 {
    if duel.phase is :interval(_, _) { _ = duel.respond("") }
    pair_if_asked(edit duel)
    mend_if_asked(edit duel)
    board = duel.respond("show")
    expect board.starts_with(report.posted_trends(duel.outlook.trends))
    auditor.check_census(duel.respond("census"), board)
    results = duel.respond("done")
    auditor.check_election(board, results)
    if not duel.is_over() {
      auditor.check_census(duel.respond("census"), results)
      expect results.ends_with(duel.respond("show"))
    }

    printed += results
  }

  printed
}

test "the printed results agree with a recount" (seed: Size, player: Party, first_role: Role) {
  _ = play_audited(new_duel(seed, first_role, :easy, player))
}

test "the recount covers ties, seats that change overnight, and each way for a duel to end" {
  var printed = ""
  for seed in List.filled_by(40, seed => seed) + [382] {  // Draws are rare, but city 382 has one.
    printed += play_audited(new_duel(seed, :pair, :easy))
  }

  for words in [
    "Vacant", "led last night", "tied last night", "You win", "The Wrens win", "fewer votes",
    "is drawn",
  ] {
    expect printed.contains(words)
  }
}

test "the opening says who wins on level seats, whichever party the player leads" {
  (seed, otters, wrens, outcome) = each(
    (4826, 266, 272, "the Otters win, as they have fewer voters"),
    (2, 272, 266, "the Wrens win, as they have fewer voters"),
    (1970, 270, 270, "the duel is drawn"),
  )
  duel = new_duel(seed, each(Role.all), :easy, each(Party.all))
  expect duel.outlook.city.votes() == Votes { otters, wrens }

  opening = duel.opening()
  lines = opening.lines()
  at = lines.find_where(line => line.starts_with("You lead the")) else panic("it's in the opening")
  expect lines[at + 1] == "If the seats end level, {outcome}."
}

test "level seats end the duel as the opening said" {
  (seed, vacant, last_line) = each(
    (4826, 2, "You win the duel, 5 seats to 5, by needing fewer votes."),
    (1970, 0, "The duel is drawn, in both seats and votes."),
  )
  var duel = new_duel(seed, :pair, :easy)
  _ = reach_second_election(edit duel)
  expect duel.respond("done").lines().last() == last_line
  expect duel.seats.count(seat => seat.winner is none) == vacant
}

test "no election is held on an unlawful map or an unfinished pairing" {
  var drawing = new_duel(1, :draw, :easy)
  _ = drawing.respond("map {samples.unpairable}")
  expect drawing.respond("done") == "These wards can't all be paired with neighbors.\n"
  expect drawing.respond("AB").starts_with("You're drawing wards now")

  var pairing = new_duel(1, :pair, :easy)
  expect pairing.respond("done").starts_with("Still to pair")
  expect pairing.respond("A a1").starts_with("You're pairing wards now")
  expect drawing.seats.is_empty() and pairing.seats.is_empty()
}

test "undo takes back a change in either role, and a refused line leaves nothing to undo" {
  role = each(Role.all)
  var duel = new_duel(0, role, :easy)
  (change, mistake) = if role == :draw { ("A f6", "A f6 g6") } else { ("ED", "ED AL") }
  board = duel.respond("show")
  expect duel.respond(mistake).lines().size == 1 and duel.respond("show") == board
  expect duel.respond("undo") == "There's nothing to undo.\n"
  expect duel.respond(change) != board
  expect duel.respond("undo") == board
}

test "a swap is one change, and within a ward it's none" {
  var duel = new_duel(2, :draw, :easy)
  board = duel.respond("map {ladder().letters()}")
  expect duel.respond("swap c2 a3").contains("This map is lawful, and can be paired in 12 ways.")
  expect drawing_turn_of(duel).draft
    == samples.layout_of("AAABBB CCEDDD CEEFFF GGGHHH IIIJJJ KKKLLL")

  swapped = duel.respond("show")
  expect duel.respond(each("swap a1 c1", "swap a1 a1")) == swapped
  expect duel.respond("undo") == board
}

test "help lists swap, which is only for drawing" {
  var drawing = new_duel(2, :draw, :easy), pairing = new_duel(2, :pair, :easy)
  expect drawing.respond("help").contains("swap c2 a3")
  expect pairing.respond("swap c2 a3").starts_with("You're pairing wards now")
}

test "a census shows the households of each block and ward" {
  var duel = new_duel(2, :draw, :easy)
  _ = duel.respond("map {ladder().letters()}")
  expect duel.respond("help").contains("census")
  expect duel.respond("census") == """
          a       b       c       d       e       f      Ward  Households
      ┌───────────────────────┬───────────────────────┐  A             46
    1 │ A 16    A 14    A 16  │ B 17    B 16    B 14  │  B             47
      ├───────────────────────┼───────────────────────┤  C             42
    2 │ C 13    C 15    C 14  │ D 14    D 13    D 16  │  D             43
      ├───────────────────────┼───────────────────────┤  E             49
    3 │ E 17    E 16    E 16  │ F 17    F 13    F 14  │  F             44
      ├───────────────────────┼───────────────────────┤  G             49
    4 │ G 16    G 17    G 16  │ H 13    H 15    H 15  │  H             43
      ├───────────────────────┼───────────────────────┤  I             42
    5 │ I 15    I 13    I 14  │ J 15    J 13    J 14  │  J             42
      ├───────────────────────┼───────────────────────┤  K             46
    6 │ K 13    K 16    K 17  │ L 15    L 16    L 14  │  L             45
      └───────────────────────┴───────────────────────┘

    """
}

test "a census lists just the districts that have been made" {
  var duel = new_duel(0, :pair, :easy)
  expect not duel.respond("census").contains("District")
  _ = duel.respond("ED")
  census = duel.respond("census")
  expect census.cut_text("District  Households\n").1?.lines().map(row => "{row[..2]}") == ["DE"]
}

// A change to a draft or a pairing, or a request that mustn't disturb it.
type Edit = change(u8, u8) | undo | look(u8)

// Ends by undoing everything, so that no part of the history goes unread.
fn and_back(edits: List<Edit>) -> List<Edit> { edits + List.filled(edits.size, Edit.undo) }

fn look(edit duel: Duel, choice: u8) {
  _ = duel.respond(["", "show", "census", "hint", "test", "options", "nonsense"][choice % 7])
}

test "a draft is what was typed, less what was undone" (edits: List<Edit>) {
  var duel = new_duel(1, :draw, :easy)
  first = drawing_turn_of(duel)
  var drafts: List<Layout> = [first.draft]
  for step in and_back(edits) {
    match step {
      :change(ward, block) => {
        _ = duel.respond("{ward_name(ward % 12)} {grid.block_name(block % 36)}")
        var draft = copy drafts[drafts.size - 1]
        draft.ward_of[block % 36] = ward % 12
        if draft != drafts.last() { drafts.push(draft) }
      }
      :undo => {
        expect (duel.respond("undo") == "There's nothing to undo.\n") == (drafts.size == 1)
        if drafts.size > 1 { _ = drafts.pop() }
      }
      :look(choice) => look(edit duel, choice)
    }

    expect drawing_turn_of(duel).draft == drafts.last()
  }
}

test "a pairing is what was typed, less what was undone" (edits: List<Edit>) {
  var duel = new_duel(1, :pair, :easy)
  first = pairing_turn_of(duel)
  borders = first.map.layout.borders()
  var pairings: List<List<(Ward, Ward)>> = [[]]
  for step in and_back(edits) {
    match step {
      :change(ward, choice) => {
        one: Ward = ward % 12
        neighbors = wards.all_wards.filter(other => borders[one][other])
        other = neighbors[choice % neighbors.size]
        _ = duel.respond(report.pair_name(one, other))
        var made = pairings[pairings.size - 1].filter(
          ((a, b)) => not [one, other].has(a) and not [one, other].has(b)
        )
        made.push((min(one, other), max(one, other)))
        made.sort()
        if made != pairings.last() { pairings.push(made) }
      }
      :undo => {
        expect (duel.respond("undo") == "There's nothing to undo.\n") == (pairings.size == 1)
        if pairings.size > 1 { _ = pairings.pop() }
      }
      :look(choice) => look(edit duel, choice)
    }

    expect pairing_turn_of(duel).pairs.list() == pairings.last()
  }
}

test "a duel begins with the city and the trends that the samples give its seed" (seed: Size) {
  expect new_duel(seed, :draw, :easy).outlook == samples.outlook_of(seed)
}

test "a seed gives the same nights, however the duel is played" (
  seed: Size,
  player: Party,
  limit: Percent?,
) {
  var one = new_duel(seed, :draw, :easy)
  var other = new_duel(seed, :pair, :normal, player, limit)
  for _ in 0..3 {
    _ = play_turn(edit one)
    _ = play_turn(edit other)
    expect one.outlook == other.outlook
  }
}

type Step =
  | say(command.Keyword)
  | assign(Ward, Block)
  | swap(Block, Block)
  | pair(Ward, Ward)
  | other(Text)
  | play_turn

test "whatever is typed, there's an answer, and every voter votes once in each election" (
  seed: Size,
  first_role: Role,
  limit: Percent?,
  inherits: Bool,
  steps: List<Step>,
) {
  var duel = new_duel(seed, first_role, :easy, limit: limit, inherits: inherits)
  voters = duel.outlook.city.votes()
  for step in steps {
    if duel.is_over() { break }
    answer = match step {
      :say(keyword) => duel.respond(keyword.name)
      :assign(ward, block) => duel.respond("{ward_name(ward)} {grid.block_name(block)}")
      :swap(one, other) => duel.respond("swap {grid.block_name(one)} {grid.block_name(other)}")
      :pair(one, other) => duel.respond(report.pair_name(one, other))
      :other(line) => duel.respond(line)
      :play_turn => play_turn(edit duel)
    }

    expect not answer.is_blank() and answer.ends_with("\n")
    if step is not :other(_) { expect answer.lines().all(line => line.char_count() <= 80) }
    for party in Party.all {
      expect election.votes_won(duel.seats, party) == voters.of(party) * (duel.seats.size / 6)
    }
  }
}

// The night's dice also post the trends, so they can't be swapped before the computer draws.
test "the computer's map can be drawn again without the night's dice, in either election" {
  set_time_limit(120s)
  level = each(Level.all)
  first_role = each(Role.all)
  var duel = new_duel(1, first_role, level), dice = random.stream(1, 1)
  if first_role == :draw {
    _ = mapmaker.neutral_map(edit dice)
    _ = reach_second_election(edit duel)
  }

  turn = pairing_turn_of(duel)
  expect turn.map.layout == computer.draw(level, duel.outlook, :wrens, edit dice).layout
}

// This holds the elections themselves, and so doesn't depend on how the computer judges a map.
test "the easy level's map is never worse than the clerk's, and is better if one block would gain" {
  set_time_limit(120s)
  seed = each(0..200)
  drawing = new_duel(seed, :draw, :easy)
  clerks = drawing_turn_of(drawing)
  computers = pairing_turn_of(new_duel(seed, :pair, :easy))
  city = drawing.outlook.city
  drafted = lead_if_nobody_moves(city, :wrens, clerks.finish())
  handed_in = lead_if_nobody_moves(city, :wrens, computers.map)
  if handed_in > drafted { return }

  expect handed_in == drafted
  for block in grid.all_blocks {
    for ward in wards.all_wards {
      var layout = copy clerks.draft
      layout.ward_of[block] = ward
      changed = WardMap.accept(layout) catch _ { continue }
      expect lead_if_nobody_moves(city, :wrens, changed) <= drafted
    }
  }
}

test "the warning of a dead end fits in 80 columns" {
  var duel = new_duel(0, :pair, :easy)
  _ = duel.respond("ED")
  warning = duel.respond("HK")
  expect warning.contains("can't all be paired now")
  expect warning.lines().all(line => line.char_count() <= 80)
}

test "under a limit, the computer starts from the draft that the player would be given" (
  seed: Size,
  limit: Percent,
) {
  var drawing = new_duel(seed, :draw, :normal, :wrens, limit)
  clerks = drawing_turn_of(drawing)
  computers = pairing_turn_of(new_duel(seed, :pair, :normal, limit: limit))
  if drawing.respond("hint").starts_with("No single") and computers.map.layout == clerks.draft {
    return
  }

  expect mapmaker.secured_lead(drawing.outlook, :wrens, computers.map)
    > mapmaker.secured_lead(drawing.outlook, :wrens, clerks.finish())
}

test "under a limit, the maps and the printed results agree with a recount" (
  seed: Size,
  first_role: Role,
  limit: Percent,
) {
  printed = play_audited(new_duel(seed, first_role, :normal, limit: limit))
  expect printed.lines().all(line => line.char_count() <= 80)
}

test "the recount covers widened limits, and every level" {
  (seed, level) = each((2, Level.easy), (5, Level.normal), (270, Level.hard))
  _ = play_audited(new_duel(seed, each(Role.all), level, :wrens, limit: 10))
}

test "a duel with an inherited map can always be finished, and agrees with a recount" (
  seed: Size,
  first_role: Role,
  limit: Percent?,
) {
  _ = play_audited(new_duel(seed, first_role, :easy, limit: limit, inherits: true))
}

test "the recount covers inherited maps under widened limits, at every level" {
  set_time_limit(120s)
  (seed, level) = each((2, Level.easy), (5, Level.normal), (270, Level.hard))
  first_role = each(Role.all)
  _ = play_audited(new_duel(seed, first_role, level, :wrens, limit: 10, inherits: true))
}
