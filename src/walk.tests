import ./samples

test "wards are lettered in reading order" {
  map = WardMap.accept(samples.layout_of("LLLBBB CCCAAA EEEFFF GGGHHH IIIJJJ KKKDDD"))
  expect relettered(map).layout == samples.ladder()
}
