// Layouts and cities that the tests of several modules share.
import ./wards { Layout }

pub fn layout_of(letters: Str) -> Layout { Layout.parse(letters) else panic("not a layout") }

// Two columns of six wards each.
pub fn ladder() -> Layout { layout_of("AAABBB CCCDDD EEEFFF GGGHHH IIIJJJ KKKLLL") }

// Every ward has a lawful shape, but C, H, I and J have only three neighbors among them.
pub const unpairable = "CCCGHH LLLGGG JJLBBE KKFAEE IKFAAA IKDDDD"
