import ./complex { Pin }

const door = Spot(1, 1)
const pinned = Spot(2, 1)
const kept = Spot(1, 2)
const proposed = Spot(2, 2)

fn aim_with(tool: Tool, markers: [Thing]) -> Aim {
  var complex = Complex { kept_sites: Set.of([kept]) }
  complex.pins[pinned] = Pin { bins: 1 }
  aim_among(markers, tool, complex)
}

test "Erase means an entrance under any site's marker but a pin's" {
  for spot in [kept, proposed] {
    expect aim_with(:erase, [:site(spot), :entrance(door)]) == :marker(door)
  }

  expect aim_with(:erase, [:site(pinned), :entrance(door)]) == :cursor
}

test "Pin means a pinned or kept site under an entrance's marker, but not under a proposed site's" {
  spot = each(pinned, kept)
  expect aim_with(:pin, [:entrance(door), :site(spot)]) == :marker(spot)
  expect aim_with(:pin, [:site(proposed), :site(spot)]) == :cursor
}

test "a tool is said to aim at markers just when some marker takes its click" {
  tool = each(Tool.all)
  markers: List<Thing> = [:entrance(door), :site(pinned), :site(kept), :site(proposed)]
  expect aims_at_markers(tool) == markers.any(marker => aim_with(tool, [marker]) != :cursor)
}
