// What a duel says of itself: the opening, the briefings, and the answers to the commands that only
// look. Nothing here changes it.
part of duel

pub fn Duel.opening(self) -> Text {
  votes = @outlook.city.votes()
  "WARDS THAT DRIFT OVERNIGHT (city {@setup.seed}, {@setup.level.name})\n\n{@rules()}\n"
    + "You lead the {@setup.player.title}, with {votes.of(@setup.player)} households. "
    + "The computer's {@rival().title} have {votes.of(@rival())}.\n"
    + "{report.tie_break(@outlook.city)}\n{@briefing()}"
}

fn Duel.briefing(self) -> Text {
  task = if @phase is :drawing(_) {
    "You draw the wards, and the {@rival().title} will pair them."
  } else {
    "The {@rival().title} have drawn the wards, and you pair them."
  }

  ordinal = if @is_first_election() { "FIRST" } else { "SECOND" }
  "{ordinal} ELECTION. {task}\n{@origin_of_draft()}\n{@show()}\n{@help()}"
}

fn Duel.origin_of_draft(self) -> Text {
  match @phase {
    :drawing(turn) if @inherited is some(layout) => {
      origin = "Your draft is the map from the first election.\n"
      if ward_map.keeps_limit(layout, turn.limit) { return origin }
      origin + "It's out of range now, and has to be mended. Type hint to see how.\n"
    }
    :drawing(_) => {
      unseen = if @setup.limit is none { "the voters" } else { "parties or trends" }
      "The city clerk has made you a draft, without looking at {unseen}.\n"
    }
    :pairing(turn) if @inherited is some(layout) => {
      origin = "They started from your map.\n"
      if ward_map.keeps_limit(layout, turn.map.limit) { return origin }
      origin + "It was out of range by now, so they mended it first.\n"
    }
    else => ""
  }
}

fn Duel.show(self) -> Text {
  (limit, board) = match @phase {
    :drawing(turn) => (turn.limit, turn.show(@outlook, @setup.player))
    :pairing(turn) => (turn.map.limit, turn.show(@outlook, @setup.player))
    :interval(_, results) => return results
    :over => return ""
  }

  var text = "{report.posted_trends(@outlook.trends)}\n"
  if @setup.limit is some(asked) and limit is some(in_force) {
    text += "{report.posted_limit(asked, in_force)}\n"
  }

  text + board
}

fn Duel.rules(self) -> Text {
  var text: Text = guide.rules
  if @setup.limit is some(percent) { text += "\n{guide.limit_rules(percent)}" }
  if @setup.inherits {
    text += "\n{guide.inheritance_rules(@setup.limit is not none)}"
  }

  text
}

fn Duel.census(self) -> Text {
  (layout, pairs) = match @phase {
    :drawing(turn) => (turn.draft, Pairs())
    :pairing(turn) => (turn.map.layout, turn.pairs)
    :interval(districts, _) => (districts.map.layout, districts.pairs)
    :over => return ""
  }

  report.census_board(Census(@outlook.city), layout, pairs)
}

fn Duel.help(self) -> Text {
  commands = match @phase {
    :drawing(_) => guide.drawing_commands
    :pairing(_) => guide.pairing_commands
    :interval(_, _) | :over => guide.interval_commands
  }

  "{commands}{guide.general_commands}"
}
