test "each letter is a hole of its width" {
  picture = read("g . y\n r b" + ".".repeat(cell_count - 5)) else panic("unreadable")
  expect picture.keys() == [0, 2, 3, 4]
  expect picture.values() == [:green, :gold, :russet, :brown]
}

expect read("g".repeat(cell_count - 1)) is none
expect read("g".repeat(cell_count + 1)) is none
expect read("x".repeat(cell_count)) is none

test "any picture comes back from its link" (picture: Picture) {
  expect from_link(to_link(picture)) == picture
}
