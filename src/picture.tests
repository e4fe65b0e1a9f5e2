import ./samples { layout_of, level_city, trend_of }

test "walls follow the wards, except between a pair, and arrows show the trends" {
  var city = level_city()
  city.blocks[0].otters += 12
  city.blocks[7].wrens += 3
  outlook = Outlook { city, trends: [trend_of(:otters, 0, 5, 1, 2), trend_of(:wrens, 7, 35, 1, 2)] }
  layout = layout_of("AABBBB ACCDDD EEEFFF GGGHHH IIIJJJ KKKLLL")
  expect draw(outlook, :wrens, layout, Pairs().joining(4, 6), ["one", "two"]) == """
          a       b       c       d       e       f      one
      ┌───────────────┬───────────────────────────────┐  two
    1 │ A-12↑   A  0  │ B  0    B  0    B  0    B  0↓ │
      │       ┌───────┴───────┬───────────────────────┤
    2 │ A  0  │ C +3↓   C  0  │ D  0    D  0    D  0  │
      ├───────┴───────────────┼───────────────────────┤
    3 │ E  0    E  0    E  0  │ F  0    F  0    F  0  │
      │                       ├───────────────────────┤
    4 │ G  0    G  0    G  0  │ H  0    H  0    H  0  │
      ├───────────────────────┼───────────────────────┤
    5 │ I  0    I  0    I  0  │ J  0    J  0    J  0  │
      ├───────────────────────┼───────────────────────┤
    6 │ K  0    K  0    K  0  │ L  0    L  0    L  0↑ │
      └───────────────────────┴───────────────────────┘

    """
}
