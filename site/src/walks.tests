import ./grid { line }

fn network_of(lines: [(Spot, Spot)]) -> Network {
  Network(Set.of(lines.flat_map(((from, to)) => line(from, to))))
}

test "a walk goes round a corner, and doesn't cut it" {
  network = network_of([(Spot(0, 0), Spot(2, 0)), (Spot(2, 0), Spot(2, 1))])
  walks = Walks(network, Spot(0, 0))
  expect walks.meters_from(Spot(2, 1)) == 15
  expect walks.route_from(network, Spot(2, 1)) == [Spot(2, 1), Spot(2, 0), Spot(1, 0), Spot(0, 0)]
}

test "a walk doesn't cut the corners of a path across two footpaths" {
  network =
    network_of([(Spot(0, 0), Spot(6, 0)), (Spot(0, 2), Spot(6, 2)), (Spot(3, 0), Spot(3, 2))])
  expect Walks(network, Spot(0, 0)).meters_from(Spot(6, 2)) == 40
}

test "a diagonal footpath is a short cut" {
  sides = [(Spot(0, 0), Spot(6, 0)), (Spot(6, 0), Spot(6, 6))]
  expect Walks(network_of(sides), Spot(0, 0)).meters_from(Spot(6, 6)) == 60
  network = network_of(sides + [(Spot(0, 0), Spot(6, 6))])
  expect Walks(network, Spot(0, 0)).meters_from(Spot(6, 6)) == 42
}

test "diagonal footpaths join where they cross between spots" {
  network = network_of([(Spot(0, 0), Spot(3, 3)), (Spot(3, 0), Spot(0, 3))])
  expect Walks(network, Spot(0, 0)).meters_from(Spot(3, 0)) == 19
}

test "nobody walks over a gap" {
  network = network_of([(Spot(0, 0), Spot(2, 0)), (Spot(4, 0), Spot(6, 0))])
  expect Walks(network, Spot(0, 0)).meters_from(Spot(4, 0)) is none
}
