// The shortest walks between one entrance and everywhere else.
import ./grid { Spot }
import ./network { Network, are_linked, is_walk, length, stride }

// How far a spot is from the door, and the next spot on the way there.
data Signpost { meters: Int, next: Spot }

pub type Walks { pub readonly door: Spot, signposts: Map<Spot, Signpost> }

// Whether these are the shortest walks over this ground.
pub spec fn Walks.are_shortest(self, ground: Set<Spot>) -> Bool {
  lead_home(ground, @door, @signposts)
    and every spot, _ in @signposts { is_settled(ground, @signposts, spot) }
}

// Following the signposts gets to the door, in no more than the meters that they give.
spec fn lead_home(ground: Set<Spot>, door: Spot, signposts: Map<Spot, Signpost>) -> Bool {
  signposts.has(door) and signposts[door].meters == 0 and every spot, post in signposts {
    post.meters >= 0
      and if spot != door {
        are_linked(ground, post.next, spot)
          and signposts.has(post.next)
          and signposts[post.next].meters + stride(post.next, spot) <= post.meters
      }
  }
}

// None of this spot's neighbors would be nearer by way of it.
spec fn is_settled(ground: Set<Spot>, signposts: Map<Spot, Signpost>, spot: Spot) -> Bool {
  every other: Spot {
    if are_linked(ground, spot, other) {
      signposts.has(other)
        and signposts[other].meters <= signposts[spot].meters + stride(spot, other)
    }
  }
}

// Spreads out from the door in waves. A spot joins the next wave whenever it gets a shorter walk.
pub fn Walks.new(network: Network, door: Spot) -> Walks {
  claim result.door == door and result.are_shortest(network.ground)

  var signposts = Map<Spot, Signpost>(), waiting = Set.of([door])
  signposts[door] = Signpost { meters: 0, next: door }
  while not waiting.is_empty() {
    invariant lead_home(network.ground, door, signposts)
    invariant every spot in waiting { signposts.has(spot) }
    invariant every spot, _ in signposts {
      waiting.has(spot) or is_settled(network.ground, signposts, spot)
    }

    for spot in waiting.keys() {
      invariant lead_home(network.ground, door, signposts)
      invariant every other in waiting { signposts.has(other) }
      invariant every other, _ in signposts {
        waiting.has(other) or is_settled(network.ground, signposts, other)
      }

      if not waiting.swap_remove(spot) { continue }
      spec before = signposts
      settle(network, door, spot, edit signposts, edit waiting)

      // A spot whose own signpost didn't change stays settled, since no other walk got longer.
      prove every other, post in before {
        if is_settled(network.ground, before, other) and signposts.get(other) == post {
          is_settled(network.ground, signposts, other)
        }
      }
    }
  }

  Walks { door, signposts }
}

fn settle(
  network: Network,
  door: Spot,
  spot: Spot,
  edit signposts: Map<Spot, Signpost>,
  edit waiting: Set<Spot>,
) {
  proved require lead_home(network.ground, door, signposts) and signposts.has(spot)
  claim lead_home(network.ground, door, signposts) and is_settled(network.ground, signposts, spot)
  claim only_shortens(old signposts, signposts, old waiting, waiting)

  so_far = signposts[spot].meters
  neighbors = network.around(spot)
  for at, other in neighbors {
    invariant lead_home(network.ground, door, signposts) and signposts[spot].meters == so_far
    invariant only_shortens(old signposts, signposts, old waiting, waiting)
    invariant every done in neighbors[..at] {
      signposts.has(done) and signposts[done].meters <= so_far + stride(spot, done)
    }

    meters = so_far + stride(spot, other)
    if signposts.get(other) is some(post) and post.meters <= meters { continue }
    signposts[other] = Signpost { meters, next: spot }
    waiting.add(other)
  }
}

// No walk got longer, and each spot whose signpost changed is waiting for another visit.
spec fn only_shortens(
  before: Map<Spot, Signpost>,
  after: Map<Spot, Signpost>,
  waited: Set<Spot>,
  waiting: Set<Spot>,
) -> Bool {
  (every spot, post in before { after.has(spot) and after[spot].meters <= post.meters })
    and (every spot, post in after { waiting.has(spot) or before.get(spot) == post })
    and (every spot in waited { waiting.has(spot) })
    and every spot in waiting { waited.has(spot) or after.has(spot) }
}

// This is none if no footpath leads from the spot to the door.
pub fn Walks.meters_from(self, spot: Spot) -> Int? { @signposts.get(spot)?.meters }

// The shortest walk from a spot to the door.
pub fn Walks.route_from(self, network: Network, start: Spot) -> List<Spot> {
  proved require @are_shortest(network.ground) and @meters_from(start) is not none
  claim is_walk(network.ground, result) and result.first() == start and result.last() == @door
  claim @meters_from(start) == length(result)

  var route: List<Spot> = [start], here = start
  while here != @door {
    invariant is_walk(network.ground, route) and route.first() == start and route.last() == here
    invariant @signposts.has(here)
      and length(route) + @signposts[here].meters == @signposts[start].meters

    here = @signposts[here].next
    route.push(here)
  }

  route
}

// Whatever way one walks from a spot to the door, it's no shorter than `meters_from` says.
pub proof fn no_walk_is_shorter(walks: Walks, ground: Set<Spot>, walk: [Spot]) {
  require walks.are_shortest(ground) and is_walk(ground, walk) and walk.last() == walks.door
  claim walks.meters_from(walk[0]) is some(meters) and meters <= length(walk)

  bounds_every_walk(walks, ground, walk)
}

proof fn bounds_every_walk(walks: Walks, ground: Set<Spot>, walk: [Spot]) {
  require walks.are_shortest(ground) and is_walk(ground, walk)
  require walks.signposts.has(walk[walk.size - 1])
  claim walks.signposts.has(walk[0])
  claim walks.signposts[walk[0]].meters
    <= length(walk) + walks.signposts[walk[walk.size - 1]].meters

  if walk.size > 1 {
    // Links go both ways, so the last spot, which is settled, bounds the one before it.
    prove are_linked(ground, walk[walk.size - 1], walk[walk.size - 2])
    bounds_every_walk(walks, ground, walk[..walk.size - 1])
  }
}
