// Layouts and cities that the tests of several modules share.
import ./city { City, Party, Votes }
import ./grid { Block, block_count }
import ./trends { Trend }
import ./wards { Layout }

pub fn layout_of(letters: Str) -> Layout { Layout.parse(letters) else panic("not a layout") }

// Two columns of six wards each.
pub fn ladder() -> Layout { layout_of("AAABBB CCCDDD EEEFFF GGGHHH IIIJJJ KKKLLL") }

// Every ward has a lawful shape, but C, H, I and J have only three neighbors among them.
pub const unpairable = "CCCGHH LLLGGG JJLBBE KKFAEE IKFAAA IKDDDD"

// Every block has ten households of each party.
pub fn level_city() -> City {
  City { blocks: [Votes { otters: 10, wrens: 10 }; block_count] }
}

pub fn trend_of(party: Party, from: Block, to: Block, fewest: Size, most: Size) -> Trend {
  Trend { party, from, to, fewest, most, lure: :tram }
}
