// What the game tells the player about itself.

pub const rules = """
  One side divides the city into 12 wards. Each is 2 to 4 blocks, joined along
  their sides. The other side pairs neighboring wards, to make 6 districts.
  Overnight, some households move as the posted trends say. In the morning each
  district's seat goes to the party with more votes, and a tie leaves it vacant.
  Then the roles reverse. More seats over both elections win the duel, and if
  the seats are level, the party that needed fewer votes wins.

  Each block shows its ward, and your party's lead in households. An arrow
  means that a trend will raise (↑) or lower (↓) that lead by morning.

  """

pub fn limit_rules(percent: Int) -> Text {
  """
    This duel has a limit. Every ward's households (Homes, on the drawing board)
    must be within {percent}% of a twelfth of the city's, as people live before the
    night. Any neighbors may still be paired, and drifting out of range overnight
    voids nothing. If no map can keep the limit, that election uses the smallest
    whole percent that a map can keep.

    """
}

pub fn inheritance_rules(has_limit: Bool) -> Text {
  mending = if has_limit { "Any wards that are out of range by then must be mended.\n" } else { "" }
  """
    In this duel, whoever draws second starts from the map that has just voted,
    with its wards but not its pairs.
    {mending}
    """
}

pub const drawing_commands = """
    C b2 b3      give blocks b2 and b3 to ward C
    swap c2 a3   give each of two blocks to the other's ward
    map AAB...   type a whole map, as 36 letters, row by row
    test         see the other side's best pairing of this map
    hint         suggest a change
    undo         take back the last change
    done         hand the map in

  """

pub const pairing_commands = """
    AB CD        pair ward A with B, and C with D, in place of any old partners
    options      list the districts that the unpaired wards could make
    hint         suggest a pair
    undo         take back the last change
    done         hold the election

  """

pub const interval_commands = "Press Enter to go on to the second election.\n"

pub const general_commands =
  "You can always type show, census (to count households), rules, help or quit.\n"
