// Grows the painted labels through the block. It's a race: every painted cell sets off at time 0,
// a change in brightness slows a label down, and each cell goes to the label that gets there first.
import ./block { Axis, Direction, Shape, Spot, touches }
import ./frontier { Frontier }
import ./labels { Label }

part proofs/growth

const longest_delay = 2000

// How long a label takes to step between two touching cells. The square makes one sharp edge cost
// far more than the same change spread over a gentle slope.
pub fn delay(from: u8, to: u8) -> Size {
  claim result >= 1

  change = Int(from) - Int(to)
  min(1 + 20 * change * change, longest_delay)
}

pub fn is_within(reach: Size?, time: Size) -> Bool { time <= (reach else time) }

// The outcome of the race. Only this file can make one, and every one keeps the rules.
pub type Growth {
  pub readonly shape: Shape,
  pub readonly painted: List<Label>,
  pub readonly reach: Size?,
  pub readonly labels: List<Label>,
  pub readonly arrivals: List<Size>,
  sources: ProofOnly<List<Size>>,
}
  claim has_sizes(@shape, @painted, @labels, @arrivals, @sources)
  claim keeps_paint(@painted, @labels)
  claim every cell in 0..@painted.size {
    if @painted[cell] != :unlabeled { @arrivals[cell] == 0 }
  }
  claim has_sources(@shape, @painted, @labels, @arrivals, @sources)

// A hand-painted cell keeps its label.
spec fn keeps_paint(painted: [Label], labels: [Label]) -> Bool {
  every cell in 0..painted.size {
    if painted[cell] != :unlabeled { labels[cell] == painted[cell] }
  }
}

// Any other cell got its label from its source, which touches it and had that label earlier.
spec fn has_sources(
  shape: Shape,
  painted: [Label],
  labels: [Label],
  arrivals: [Size],
  sources: [Size],
) -> Bool {
  every cell in 0..painted.size {
    if painted[cell] == :unlabeled and labels[cell] != :unlabeled {
      touches(shape, cell, sources[cell])
        and labels[sources[cell]] == labels[cell]
        and arrivals[sources[cell]] < arrivals[cell]
    }
  }
}

// The race while it's being run. A cell is settled once it has had its turn to spread, and its
// label can't change after that.
type Race {
  shape: Shape,
  painted: List<Label>,
  labels: List<Label>,
  arrivals: List<Size>,
  sources: ProofOnly<List<Size>>,
  is_settled: List<Bool>,
}
  claim has_sizes(@shape, @painted, @labels, @arrivals, @sources)
    and @is_settled.size == @painted.size
  claim keeps_paint(@painted, @labels)
  claim has_sources(@shape, @painted, @labels, @arrivals, @sources)
  claim every cell in 0..@painted.size {
    if @painted[cell] != :unlabeled {
      @arrivals[cell] == 0
    } else if @labels[cell] != :unlabeled {
      @is_settled[@sources[cell]]
    }
  }

// With a `reach`, the labels stop wherever they are at that time.
pub fn grow(shape: Shape, shades: [u8], painted: List<Label>, reach: Size? = none) -> Growth {
  require painted.size == shape.cell_count() and shades.size == painted.size
  claim result.shape == shape and result.painted == painted and result.reach == reach

  // With no limit on its reach, one painted cell is enough to label the whole block.
  claim if reach is none and painted.any(label => label != :unlabeled) {
    not result.labels.has(:unlabeled)
  }

  var race = Race {
    shape,
    painted,
    labels: painted,
    arrivals: List.filled(painted.size, Size(0)),
    sources: proof_only(List.filled(painted.size, Size(0))),
    is_settled: List.filled(painted.size, false),
  }

  var frontier = starting_line(painted)
  loop {
    invariant race.shape == shape and race.painted == painted and race.is_tracked_by(frontier)
    invariant if reach is none {
      every cell in 0..painted.size {
        if race.is_settled[cell] { is_surrounded(shape, race.labels, cell) }
      }
    }

    cell = frontier.next() else break
    if race.is_settled[cell] { continue }
    race.is_settled[cell] = true
    race.spread(cell, shades, reach, edit frontier)
  }

  proof all_or_nothing(shape, race.labels)
  Growth {
    shape,
    painted,
    reach,
    labels: race.labels,
    arrivals: race.arrivals,
    sources: race.sources,
  }
}

// The same race, as it stood at an earlier time.
pub fn Growth.held_back(take self, reach: Size?) -> Growth {
  require @reach is none or (reach is some(limit) and is_within(@reach, limit))
  claim result.shape == @shape and result.painted == @painted and result.reach == reach
  claim if reach is none { result.labels == @labels }

  limit = reach else return self
  labels = List.filled_by(@labels.size, cell => {
    if @arrivals[cell] > limit { Label.unlabeled } else { @labels[cell] }
  })

  arrivals = @arrivals.map(time => if time > limit { Size(0) } else { time })
  Growth { ..self, reach, labels, arrivals }
}

fn starting_line(painted: [Label]) -> Frontier {
  claim every cell: Size {
    result.has(cell) == (cell < painted.size and painted[cell] != :unlabeled)
  }

  var frontier = Frontier()
  for at, label in painted {
    if label != :unlabeled { frontier.add(at, 0) }
  }

  frontier
}

// Offers a settled cell's label to each of its neighbors.
fn Race.spread(edit self, cell: Size, shades: [u8], reach: Size?, edit frontier: Frontier) {
  proved require cell < @labels.size and @is_settled[cell] and @is_tracked_by(frontier)
  claim @is_tracked_by(frontier) and @follows(old self)
  claim if reach is none { is_surrounded(@shape, @labels, cell) }

  spot = @shape.spot_of(cell)
  for at, direction in Direction.all {
    invariant if reach is none { has_labeled_sides(@shape, @labels, cell, at) }

    next = @shape.beside(spot, direction) else continue
    arrival = @arrivals[cell] + delay(shades[cell], shades[next])
    if not is_within(reach, arrival) { continue }
    @offer(cell, next, arrival, edit frontier)
  }

  proof six_sides_surround(@shape, @labels, cell)
}

// In a dead heat the label that's listed first wins, so nothing depends on the order of the work.
fn Race.offer(edit self, from: Size, to: Size, arrival: Size, edit frontier: Frontier) {
  proved require touches(@shape, from, to) and @is_settled[from] and arrival > @arrivals[from]
  proved require @is_tracked_by(frontier)
  claim @is_tracked_by(frontier) and @follows(old self) and @labels[to] != :unlabeled

  if @is_settled[to] { return }
  (label, holder) = (@labels[from], @labels[to])
  is_ahead = arrival < @arrivals[to] or (arrival == @arrivals[to] and Int(label) < Int(holder))
  if holder != :unlabeled and not is_ahead { return }
  @labels[to] = label
  @arrivals[to] = arrival
  @sources = proof_only(@sources.with_item_at(to, from))
  frontier.add(to, arrival)
}
