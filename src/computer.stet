// The computer's two moves, at each level of skill.
import random { Rng }
import ./city { Party }
import ./clerk
import ./forecast { Outlook }
import ./limit { Limit }
import ./mapmaker
import ./mender
import ./strategy
import ./surveyor
import ./ward_map { Districts, WardMap }
import ./wards { Layout }

pub table Level | search_steps: Size | reads_trends: Bool {
  easy          | 60                 | false
  normal        | 500                | true
  hard          | 100_000            | true
}

fn Level.view_of(self, outlook: Outlook) -> Outlook {
  if @reads_trends { outlook } else { Outlook { ..outlook, trends: [] } }
}

pub fn draw(
  level: Level,
  outlook: Outlook,
  party: Party,
  edit rng: Rng,
  asked: Limit? = none,
  inherited: Layout? = none,
) -> WardMap {
  claim surveyor.is_limit_asked(result.limit, asked)

  // It improves on the map that it inherits, or else on the clerk's draft, though the easy level
  // judges maps as if nobody would move.
  claim mapmaker.improves_on(
    if level == :easy { Outlook { city: outlook.city, trends: [] } } else { outlook },
    party,
    if inherited is some(layout) {
      mender.blind_mend_for_computer(layout, surveyor.limit_in_force(asked))
    } else {
      clerk.draft_and_dice(old rng, asked).0
    },
    result,
  )

  start = if inherited is some(layout) {
    mender.blind_mend_for_computer(layout, surveyor.limit_in_force(asked))
  } else {
    clerk.make_draft(edit rng, asked)
  }

  mapmaker.improve(level.view_of(outlook), party, start, level.search_steps, edit rng)
}

pub fn pair(level: Level, outlook: Outlook, party: Party, map: WardMap) -> Districts {
  claim result.map == map

  // It overlooks no lawful pairing, though the easy level judges them as if nobody would move.
  claim if level == :easy {
    strategy.is_best_reply(Outlook { city: outlook.city, trends: [] }, party, result)
  } else {
    strategy.is_best_reply(outlook, party, result)
  }

  strategy.best_reply(level.view_of(outlook), party, map)
}
