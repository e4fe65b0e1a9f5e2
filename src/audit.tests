// An observer who knows the first evening's city, reads what the game prints, and counts the votes
// again. It uses none of the game's code for moving, counting or reporting.
import ./city { City, Party }

// A district's votes. Like every such pair here, the Otters' number comes first.
type Tally = [Int; 2]

const parties: List<Text> = ["Otters", "Wrens"]
const ward_letters: List<Text> = ["A", "B", "C", "D", "E", "F", "G", "H", "I", "J", "K", "L"]

pub type Auditor { player: Int, limit: Int?, blocks: List<Tally>, districts: List<Tally> }

pub fn Auditor.new(city: City, player: Party, limit: Int?) -> Auditor {
  Auditor {
    player: if player == :otters { 0 } else { 1 },
    limit,
    blocks: city.blocks.map(votes => [Int(votes.otters), Int(votes.wrens)]),
    districts: [],
  }
}

pub fn Auditor.check_opening(self, opening: Str) {
  own = @blocks.sum(votes => votes[@player])
  theirs = @blocks.sum(votes => votes[1 - @player])
  smaller = parties[if own < theirs { @player } else { 1 - @player }]
  tie_break = if own == theirs {
    "If the seats end level, the duel is drawn."
  } else {
    "If the seats end level, the {smaller} win, as they have fewer voters."
  }

  expect opening.contains("You lead the {parties[@player]}, with {own} households.")
  expect opening.contains("The computer's {parties[1 - @player]} have {theirs}.\n{tie_break}\n\n")
}

// `board` is the last that the player saw before `done`, and `results` is the answer to that.
pub fn Auditor.check_election(edit self, board: Str, results: Str) {
  wards = @read_picture(board)
  evening = copy @blocks
  @follow_moves(rows_under("Tonight's trends:", board), rows_under("Overnight,", results))
  expect @read_picture(results) == wards

  var rows = rows_under("District  Otters  Wrens  Seat", results)
  if @limit is some(asked) {
    expect rows.pop() == @check_limit(asked, board, wards, evening)
  }

  names = rows.map(row => row.cut(' ').0)
  expect names.join("").bytes.sorted() == "ABCDEFGHIJKL".bytes
  check_walls(results, wards, names)
  @check_panel(board, wards, evening)
  for i, name in names {
    votes = tally(@blocks, wards, name)
    expect rows[i] == district_row(name, votes, tally(evening, wards, name))
    @districts.push(votes)
  }

  (this_election, both) = results.cut_text("BOTH ELECTIONS\n")
  expect rows_under("Votes", this_election) == summary(@districts.last_items(6))
  expect (both is not none) == (@districts.size == 12)
  if both is some(ending) {
    expect rows_under("Votes", ending) == summary(@districts)
    expect ending.lines().last() == verdict(@districts, @player)
  }
}

// Checks the range that was posted, and that the map kept it. Returns what the results should say
// about the wards that have left it.
fn Auditor.check_limit(self, asked: Int, board: Str, wards: Str, evening: [Tally]) -> Text {
  percent = number(board.cut_text("households (within ").1?.cut('%').0 else "the percent")
  expect percent >= asked
  expect board.contains("No map can be drawn within {asked}%") == (percent > asked)

  city = evening.sum(votes => votes.sum())
  allowed = List
    .filled_by(city, size => size)
    .filter(size => city * (100 - percent) <= 1200 * size <= city * (100 + percent))
  expect board.contains("must have {allowed[0]} to {allowed[allowed.size - 1]} households")
  expect ward_letters.all(ward => allowed.has(tally(evening, wards, ward).sum()))

  outside = ward_letters
    .filter(ward => not allowed.has(tally(@blocks, wards, ward).sum()))
    .map(ward => "{ward} {tally(@blocks, wards, ward).sum()}")
  if outside.is_empty() { return "Every ward is still within the limit." }
  "Outside the limit by morning: {outside.join(", ")}."
}

// `board` shows the same map, either before the night or with the morning's results.
pub fn Auditor.check_census(self, census: Str, board: Str) {
  wards = @read_picture(board)
  cells =
    picture_rows(census).flat_map(line => line[3..51].chunks(8).map(cell => text_of(cell[..7])))
  expect cells.size == 36
  for block, cell in cells {
    expect cell.words().list() == [wards[block..block + 1], "{@blocks[block].sum()}"]
  }

  totals = ward_letters.map(ward => "{ward} {tally(@blocks, wards, ward).sum()}")
  expect panel_rows(census).map(words => words.join(" ")) == totals

  districts = if board.contains("District  Otters") {
    rows_under("District  Otters", board)[..6].map(row => "{row[..2]}")
  } else {
    panel_rows(board).map(words => words[0]).filter(name => name.size == 2)
  }

  if districts.is_empty() { return }
  expect rows_under("District  Households", census)
    == districts.map(name => "{name} {tally(@blocks, wards, name).sum()}")
}

fn text_of(chars: [Char]) -> Text { chars.map(char => "{char}").join("") }

// Returns the words of each line in the panel beside the board, under its heading.
fn panel_rows(board: Str) -> List<List<Text>> {
  board.lines()
    .filter(line => line.contains("│") or line.contains("─"))
    .map(line => text_of(line.char_list()[51..]).words().map(word => "{word}"))
    .filter(words => not words.is_empty())
}

// Returns the lines from a heading to the next blank one, with single spaces between their words.
fn rows_under(heading: Str, text: Str) -> List<Text> {
  below = text.cut_text(heading).1 else panic("{heading} isn't printed")
  below.cut_text("\n\n").0.lines()[1..].map(line => line.words().list().join(" "))
}

fn number(word: Str) -> Int { word.trim().to_int() else panic("{word} isn't a number") }
fn block_named(name: Str) -> Int { 6 * (Int(name[1]) - Int('1')) + Int(name[0]) - Int('a') }

// Checks the lead that's shown in each block, and returns each block's ward.
fn Auditor.read_picture(self, text: Str) -> Text {
  var wards = ""
  for line in picture_rows(text) {
    for cell in line[3..51].chunks(8) {
      expect number("{cell[2]}{cell[3]}{cell[4]}") == lead(@blocks[wards.size], @player)
      wards.push_char(cell[1])
    }
  }

  expect wards.size == 36
  wards
}

fn picture_rows(text: Str) -> List<List<Char>> {
  text.lines()
    .filter(line => line.first_bytes(5).ends_with(" │") and line[0].is_digit())
    .map(line => line.char_list())
}

// Blocks that are side by side have a wall between them just if they voted in different districts.
fn check_walls(results: Str, wards: Str, districts: [Str]) {
  for row, line in picture_rows(results) {
    for column in 1..6 {
      block = 6 * row + column
      are_together = districts.any(name => name.has(wards[block - 1]) and name.has(wards[block]))
      expect line[2 + 8 * column] == if are_together { ' ' } else { '│' }
    }
  }
}

// The panel beside the board gave each ward's or district's lead, and a range for the morning.
fn Auditor.check_panel(self, board: Str, wards: Str, evening: [Tally]) {
  var named = ""
  for words in panel_rows(board) {
    name = words[0]
    named.add(name)

    // Only the drawing panel has a column for the ward's size, and under a limit, its households.
    has_households = name.size == 1 and @limit is not none
    if has_households { expect number(words[2]) == tally(evening, wards, name).sum() }
    skipped = if has_households { 3 } else if name.size == 1 { 2 } else { 1 }
    [today, range, ..] = words[skipped..] else panic("too few columns")
    (lowest, highest) = range.cut_text("..")
    expect number(today) == lead(tally(evening, wards, name), @player)
    expect number(lowest)
      <= lead(tally(@blocks, wards, name), @player)
      <= number(highest else lowest)
  }

  expect named.bytes.sorted() == "ABCDEFGHIJKL".bytes
}

fn Auditor.follow_moves(edit self, posted: [Text], moved: [Text]) {
  expect posted.size == 4 and moved.size == 4
  for i, trend in posted {
    [from, _, to, fewest, _, most, party, ..] = trend.words().list() else panic("not a trend")
    households = number(moved[i].words().list()[3])
    expect moved[i].starts_with("{from} → {to} {households} {party} household")
    expect number(fewest) <= households <= number(most)

    side = parties.find("{party}s") else panic("not a party")
    @blocks[block_named(from)][side] -= households
    @blocks[block_named(to)][side] += households
    expect @blocks[block_named(from)][side] >= 0
  }
}

fn tally(blocks: [Tally], wards: Str, district: Str) -> Tally {
  var total: Tally = [0, 0]
  for block, votes in blocks {
    if district.has(wards[block]) { total = [total[0] + votes[0], total[1] + votes[1]] }
  }

  total
}

fn lead(votes: Tally, side: Int) -> Int { votes[side] - votes[1 - side] }
fn wins(votes: Tally, side: Int) -> Bool { lead(votes, side) > 0 }

fn holder(votes: Tally) -> Str {
  if wins(votes, 0) { "Otters" } else if wins(votes, 1) { "Wrens" } else { "vacant" }
}

fn district_row(name: Str, morning: Tally, evening: Tally) -> Text {
  row = "{name} {morning[0]} {morning[1]} {holder(morning)}"
  if holder(evening) == holder(morning) { return row }
  if holder(evening) == "vacant" { return "{row} (it was tied last night)" }
  "{row} (the {holder(evening)} led last night)"
}

fn ratio(part: Int, whole: Int) -> Text { (F64(part) / F64(whole)).to_fixed(1) }

fn summary(districts: [Tally]) -> List<Text> {
  turnout = districts.sum(votes => votes[0] + votes[1])
  var rows = List<Text>()
  for side, party in parties {
    cast = districts.sum(votes => votes[side])
    won = districts.filter(votes => wins(votes, side))
    needed = won.sum(votes => (votes[0] + votes[1]) / 2 + 1)
    shares =
      "{cast} {ratio(100 * cast, turnout)}% {won.size} {ratio(100 * won.size, districts.size)}%"
    rows.push("{party} {shares} {ratio(districts.size * cast, turnout)} seats {cast - needed}")
  }

  ties = districts.count(votes => votes[0] == votes[1])
  if ties > 0 {
    rows.push("Vacant {ties} {ratio(100 * ties, districts.size)}%")
  }

  rows
}

fn verdict(districts: [Tally], player: Int) -> Text {
  for side, party in parties {
    won = districts.count(votes => wins(votes, side))
    lost = districts.count(votes => wins(votes, 1 - side))
    who = if side == player { "You" } else { "The {party}" }
    score = "{who} win the duel, {won.with_noun("seat", "seats")} to {lost}"
    if won > lost { return "{score}." }
    if won == lost and districts.sum(votes => lead(votes, side)) < 0 {
      return "{score}, by needing fewer votes."
    }
  }

  "The duel is drawn, in both seats and votes."
}
