import ./duel { new_duel }
import ./samples { ladder }

test "a census shows the households of each block and ward" {
  var duel = new_duel(2, :draw, :easy)
  _ = duel.respond("map {ladder().letters()}")
  expect duel.respond("help").contains("census")
  expect duel.respond("census") == """
          a       b       c       d       e       f      Ward  Households
      ┌───────────────────────┬───────────────────────┐  A             46
    1 │ A 16    A 14    A 16  │ B 17    B 16    B 14  │  B             47
      ├───────────────────────┼───────────────────────┤  C             42
    2 │ C 13    C 15    C 14  │ D 14    D 13    D 16  │  D             43
      ├───────────────────────┼───────────────────────┤  E             49
    3 │ E 17    E 16    E 16  │ F 17    F 13    F 14  │  F             44
      ├───────────────────────┼───────────────────────┤  G             49
    4 │ G 16    G 17    G 16  │ H 13    H 15    H 15  │  H             43
      ├───────────────────────┼───────────────────────┤  I             42
    5 │ I 15    I 13    I 14  │ J 15    J 13    J 14  │  J             42
      ├───────────────────────┼───────────────────────┤  K             46
    6 │ K 13    K 16    K 17  │ L 15    L 16    L 14  │  L             45
      └───────────────────────┴───────────────────────┘

    """
}

test "a census lists just the districts that have been made" {
  var duel = new_duel(0, :pair, :easy)
  expect not duel.respond("census").contains("District")
  _ = duel.respond("ED")
  census = duel.respond("census")
  expect census.cut_text("District  Households\n").1?.lines().map(row => "{row[..2]}") == ["DE"]
}
