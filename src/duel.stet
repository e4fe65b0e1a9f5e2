// The course of a duel. It takes the player's lines and returns what to print.
part duel_rules, duel_text

import random { Rng }
import ./census { Census }
import ./city { City, Party }
import ./clerk
import ./coach
import ./command { Command, Refusal }
import ./computer { Level }
import ./drawing_turn { DrawingTurn }
import ./election { Seat }
import ./forecast { Outlook }
import ./guide
import ./limit { Limit, Percent }
import ./pairing_turn { PairingTurn }
import ./pairs { Pairs }
import ./picture
import ./report
import ./stakes { Stakes }
import ./surveyor
import ./trends { Move, Trend }
import ./ward_map { Districts, WardMap }
import ./wards { Layout }

pub type Role = draw | pair

pub data Setup {
  seed: Size,
  player: Party,
  level: Level,
  first_role: Role,
  limit: Percent? = none,
  inherits: Bool = false,  // The second election's draft is the first one's map.
}

type Phase =
  | drawing(DrawingTurn)
  | pairing(PairingTurn)
  | interval(districts: Districts, results: Text)  // between the two elections
  | over

pub type Duel {
  setup: Setup,
  outlook: Outlook,
  phase: Phase,
  seats: List<Seat>,   // from the elections so far
  inherited: Layout?,  // the map that this election started from, unless that was the clerk's

  // Maps have dice of their own, so that a seed gives the same nights however the duel is played,
  // and the computer never holds the dice that decide them.
  city_dice: Rng,
  map_dice: Rng,
}
  // The posted trends can always be followed.
  claim trends.can_follow(@outlook.city, @outlook.trends) and @outlook.city.is_countable()

  // Whoever has more voters has had more votes.
  claim has_same_leader(@seats, @outlook.city)

  // Whoever draws is held to this election's limit.
  claim if @phase is :drawing(turn) { is_in_force(turn.limit, @setup, @outlook.city) }
  claim if @phase is :pairing(turn) { is_in_force(turn.map.limit, @setup, @outlook.city) }

pub fn Duel.new(setup: Setup) -> Duel {
  claim begins_duel(result, setup)

  var city_dice = random.stream(setup.seed, 0), map_dice = random.stream(setup.seed, 1)
  city = City.generate(edit city_dice)
  outlook = Outlook { city, trends: trends.post(city, edit city_dice) }
  phase = setup.new_turn(setup.first_role, outlook, none, edit map_dice)
  Duel { setup, outlook, phase, seats: [], inherited: none, city_dice, map_dice }
}

fn Duel.begin_second_election(edit self, voted: Layout) {
  proved require @phase is :interval(districts, _) and districts.map.layout == voted
  claim @setup == old @setup and reverses_roles(old self, self)

  @inherited = if @setup.inherits { voted } else { none }
  @outlook.trends = trends.post(@outlook.city, edit @city_dice)
  role: Role = if @setup.first_role == :draw { :pair } else { :draw }
  @phase = @setup.new_turn(role, @outlook, @inherited, edit @map_dice)
}

// The player's turn in an election, with the draft or the computer's map that it starts from.
fn Setup.new_turn(self, role: Role, outlook: Outlook, inherited: Layout?, edit dice: Rng) -> Phase {
  asked = @limit_for(outlook.city)
  match role {
    // The player does any mending, so the draft keeps its wards even if they're out of range.
    :draw if inherited is some(layout) =>
      :drawing(DrawingTurn(layout, surveyor.limit_in_force(asked)))
    :draw => {
      draft = clerk.make_draft(edit dice, asked)
      :drawing(DrawingTurn(draft.layout, draft.limit))
    }
    :pair => {
      map = computer.draw(@level, outlook, @player.rival(), edit dice, asked, inherited)
      :pairing(PairingTurn(map))
    }
  }
}

// The limit that an election in this city starts from, before any widening.
fn Setup.limit_for(self, city: City) -> Limit? {
  Limit { census: Census(city), percent: try @limit }
}

pub fn Duel.is_over(self) -> Bool { @phase is :over }

// It's true until that election's votes have been counted.
fn Duel.is_first_election(self) -> Bool { @seats.is_empty() }

fn Duel.rival(self) -> Party { @setup.player.rival() }

pub fn Duel.respond(edit self, line: Str) -> Text {
  // Votes are counted after the move, in the districts that were agreed, and then the roles
  // reverse. The computer's moves don't depend on the dice that decide the night.
  claim is_lawful_step(old self, self, result)
  claim if command_on(line) is some(order) { obeys(old self, order, self) }

  // No line changes who has fewer voters, so what the opening said of level seats stays true.
  claim @outlook.city.has_same_voters(old @outlook.city)

  // A line that can't be read, or is refused, changes nothing.
  claim if command_on(line) is none { identical(self, old self) }
  claim Duel.obey returned _ or identical(self, old self)

  @obey(command.parse(line)) catch refusal { "{refusal.message}\n" }
}

fn Duel.obey(edit self, order: Command) -> Text {
  claim if succeeds { is_lawful_step(old self, self, result) }
  claim if fails { identical(self, old self) }
  claim obeys(old self, order, self)

  match order {
    :keyword(:show) => @show()
    :keyword(:census) => @census()
    :keyword(:help) => @help()
    :keyword(:rules) => @rules()
    :keyword(:quit) => {
      @phase = :over
      "You've left the duel.\n"
    }
    else => match @phase {
      :drawing(_) => @obey_while_drawing(order)
      :pairing(_) => @obey_while_pairing(order)
      :interval(voted, _) => @obey_between_elections(order, voted.map.layout)
      :over => ""
    }
  }
}

fn Duel.obey_while_drawing(edit self, order: Command) -> Text {
  proved require @phase is :drawing(_)

  :drawing(turn) = edit @phase else panic("the player is drawing")
  match order {
    :assign(ward, blocks) => turn.assign(ward, blocks)
    :swap(one, other) => turn.redraw(turn.draft.swapping(one, other))
    :replace(layout) => turn.redraw(layout)
    :keyword(:undo) => turn.undo()
    :keyword(:test) => return coach.preview(@outlook, @setup.player, turn.finish())
    :keyword(:hint) => return @drawing_hint(turn)
    :keyword(:done) => return @answer_map(turn.finish())
    :blank => {}
    else => fail Refusal { message: "You're drawing wards now, as in C b2. Type help for more." }
  }

  @show()
}

fn Duel.obey_while_pairing(edit self, order: Command) -> Text {
  proved require @phase is :pairing(_)

  :pairing(turn) = edit @phase else panic("the player is pairing")
  match order {
    :pair(wanted) => turn.join(wanted)
    :keyword(:undo) => turn.undo()
    :keyword(:options) => return turn.options(@outlook, @setup.player)
    :keyword(:hint) => return @pairing_hint(turn)
    :keyword(:done) => return @answer_pairing(turn.finish())
    :blank => {}
    else => fail Refusal { message: "You're pairing wards now, as in AB. Type help for more." }
  }

  @show()
}

fn Duel.obey_between_elections(edit self, order: Command, voted: Layout) -> Text {
  proved require @phase is :interval(districts, _) and districts.map.layout == voted

  if order is not :blank | :keyword(:done) { return guide.interval_commands }
  @begin_second_election(voted)
  @briefing()
}

fn Duel.drawing_hint(self, turn: DrawingTurn) -> Text {
  // Any other turn begins with a lawful draft, which `undo` can bring back.
  if @inherited is not none
      and coach.mending_hint(@outlook, @setup.player, turn.draft, turn.limit) is some(hint) {
    return hint
  }

  coach.drawing_hint(@outlook, @setup.player, turn.finish())
}

fn Duel.pairing_hint(self, turn: PairingTurn) -> Text {
  coach.pairing_hint(@stakes(), turn.map, turn.pairs)
}

fn Duel.stakes(self) -> Stakes {
  Stakes(@outlook, @setup.player, if @is_first_election() { :seats } else { :duel(@seats) })
}

fn Duel.answer_map(edit self, map: WardMap) -> Text {
  proved require is_in_force(map.limit, @setup, @outlook.city)

  districts = computer.pair(@setup.level, @outlook, @rival(), map)
  review = coach.review_map(@outlook, @setup.player, districts)
  review + "\n" + @hold_election(districts)
}

fn Duel.answer_pairing(edit self, districts: Districts) -> Text {
  proved require is_in_force(districts.map.limit, @setup, @outlook.city)

  review = coach.review_pairing(@stakes(), @setup.level, districts)
  review + "\n" + @hold_election(districts)
}

fn Duel.hold_election(edit self, districts: Districts) -> Text {
  proved require is_in_force(districts.map.limit, @setup, @outlook.city)
  claim @setup == old @setup and holds_election(old self, districts, self)
  claim @seats.size > old @seats.size
  claim reports_election(old self, districts, self, result)

  is_first = @is_first_election()
  evening = election.count(districts, @outlook.city)
  moves = trends.roll(@outlook.trends, edit @city_dice)
  @outlook = Outlook { city: trends.after_moves(@outlook.city, moves), trends: [] }
  seats = election.count(districts, @outlook.city)

  var text = "{report.overnight(moves)}\n"
  text += picture.draw(@outlook, @setup.player, districts.map.layout, districts.pairs, [])
  text += "\n{report.returns(seats, evening)}{report.drift(districts.map, @outlook.city)}"
  text += "\n{report.seats_and_votes(seats)}\n"

  // These two steps make the proof much quicker.
  prove text.contains(report.returns(seats, evening))
  prove text.contains(report.seats_and_votes(seats))

  @seats.extend(seats)
  if is_first {
    text += guide.interval_commands
    @phase = :interval(districts, text)
    return text
  }

  @phase = :over
  "{text}BOTH ELECTIONS\n{report.seats_and_votes(@seats)}\n{report.verdict(@seats, @setup.player)}"
}
