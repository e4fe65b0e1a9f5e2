import ./samples { ladder, layout_of }

test "a layout needs one letter from A to L for each block" {
  expect Layout.parse("aaabbbcccdddeeefffggghhhiiijjjkkklll") == ladder()
  expect Layout.parse("AAABBB CCCDDD EEEFFF GGGHHH IIIJJJ KKK" + each("LL", "LLLL", "LLM", "LL@"))
    is none
}

test "a ward isn't joined at a corner, or around the city's edge" {
  layout = layout_of("ABBCCD DAEEEE FFFGGG FHFGIG FFFGIG JJKKLL")
  broken = all_wards.filter(ward => not layout.is_in_one_piece(ward))
  expect broken.map(ward => ward_name(ward)) == ['A', 'D']
}

test "wards that meet at a corner or around the city's edge aren't neighbors" {
  borders = ladder().borders()
  expect all_wards.filter(ward => borders[2][ward]).map(ward => ward_name(ward)) == ['A', 'D', 'E']
}

test "a layout's letters read back" (layout: Layout) {
  expect Layout.parse(layout.letters()) == layout
}
