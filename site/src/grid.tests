expect Spot(1, 1).squared_meters_to(Spot(4, 5)) == 25 * 25
expect Spot(-3, 99) == Spot(0, 39)

test "a line snaps to a compass direction" {
  expect line(Spot(2, 2), Spot(5, 3)) == [Spot(2, 2), Spot(3, 2), Spot(4, 2), Spot(5, 2)]
  expect line(Spot(5, 5), Spot(3, 4)) == [Spot(5, 5), Spot(4, 4), Spot(3, 3)]
  expect line(Spot(2, 2), Spot(2, 2)) == [Spot(2, 2)]
}

test "a line stops at the edge of the grid" {
  expect line(Spot(0, 1), Spot(2, 0)) == [Spot(0, 1), Spot(1, 0)]
}

test "an area blocks the lines that go through it, and not those that graze it" {
  block = Area.between(Spot(6, 4), Spot(2, 2))
  expect block.blocks(Spot(4, 1), Spot(4, 5))
  expect block.blocks(Spot(1, 4), Spot(4, 1))
  expect not block.blocks(Spot(1, 3), Spot(3, 1))
  expect not block.blocks(Spot(0, 2), Spot(9, 2))
  expect not block.blocks(Spot(4, 0), Spot(4, 2))
}
