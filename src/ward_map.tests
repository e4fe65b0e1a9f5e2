import ./samples { ladder, layout_of, limit_of, uneven, unpairable }

test "wards of 2, 3 and 4 blocks are accepted" {
  layout = layout_of("AABBBB CCCDDD EEEFFF GGGHHH IIIJJJ KKKLLL")
  expect WardMap.accept(layout).layout == layout
}

test "a ward that's too small, too large, missing or in pieces is refused" {
  rest = " EEEFFF GGGHHH IIIJJJ KKKLLL"
  expect WardMap.accept(layout_of("ABBBDD CCCCDD" + rest)) fails :wrong_size(0, 1)
  expect WardMap.accept(layout_of("AAAAAB CCCDDB" + rest)) fails :wrong_size(0, 5)
  expect WardMap.accept(layout_of("AAAADD CCCCDD" + rest)) fails :wrong_size(1, 0)
  expect WardMap.accept(layout_of("AABBBA CCCDDD" + rest)) fails :in_pieces(0)
}

test "a map of good wards is refused if they can't all be paired" {
  expect WardMap.accept(layout_of(unpairable)) fails :cannot_be_paired
}

test "a layout breaks only the limit if it has no fault but its households" {
  tight = limit_of(2, 10)
  expect breaks_only_limit(layout_of(uneven), tight)
  expect not breaks_only_limit(layout_of(uneven), none)
  expect not breaks_only_limit(each(ladder(), layout_of(unpairable)), tight)
}

test "districts need every ward to be paired with a neighbor" {
  map = WardMap.accept(ladder())
  top = Pairs().joining(0, 1).joining(2, 3).joining(4, 5).joining(6, 7)
  expect map.districts(top.joining(8, 10).joining(9, 11)) is not none
  expect map.districts(top.joining(8, 11).joining(9, 10)) is none
  expect map.districts(top.joining(8, 9)) is none
}
