// Grows the painted labels through the block. It's a race: every painted cell sets off at time 0,
// a change in brightness slows a label down, and each cell goes to the label that gets there first.
// A locked bone sits the race out, and its cells are a wall to the others.
import ./block { Axis, Direction, Shape, Spot, touches }
import ./frontier { Frontier }
import ./labels { Label }
import ./locks { Locks }
import ./race_rules { Course, allows, are_earned, are_unbeaten, beats, can_reach, step_time }

part proofs/growth

const longest_delay = 2000

// How long a label takes to step between two touching cells. The square makes one sharp edge cost
// far more than the same change spread over a gentle slope.
pub fn delay(from: u8, to: u8) -> Size {
  claim result == step_time(from, to)

  change = Int(from) - Int(to)
  min(1 + 20 * change * change, longest_delay)
}

pub fn is_within(reach: Size?, time: Size) -> Bool { time <= (reach else time) }

// The outcome of the race. Only this file can make one, and every one keeps the rules.
pub type Growth {
  pub readonly shape: Shape,
  pub readonly shades: ProofOnly<List<u8>>,
  pub readonly painted: List<Label>,
  pub readonly locks: Locks,
  pub readonly reach: Size?,
  pub readonly labels: List<Label>,
  pub readonly arrivals: List<Size>,
  sources: ProofOnly<List<Size>>,
}
  claim has_sizes(@shape, @shades, @painted, @labels, @arrivals, @sources)
  claim keeps_paint(@painted, @labels, @arrivals)
  claim @locks.agree_with(@painted) and keeps_locks(@locks, @labels, @arrivals)
  claim has_sources(@shape, @shades, @painted, @locks, @labels, @arrivals, @sources)
  // Each cell goes to the label that could get there first, if any could within the reach.
  claim are_earned(course_of(@shape, @shades, @painted, @locks), @reach, @labels, @arrivals)
  claim are_unbeaten(course_of(@shape, @shades, @painted, @locks), @reach, @labels, @arrivals)

pub spec fn Growth.course(self) -> Course { course_of(@shape, @shades, @painted, @locks) }

// A hand-painted cell keeps its label.
spec fn keeps_paint(painted: [Label], labels: [Label], arrivals: [Size]) -> Bool {
  every cell in 0..painted.size {
    if painted[cell] != :unlabeled { labels[cell] == painted[cell] and arrivals[cell] == 0 }
  }
}

// A locked bone has its own cells, and no others.
spec fn keeps_locks(locks: Locks, labels: [Label], arrivals: [Size]) -> Bool {
  every cell in 0..labels.size {
    if locks.stop(labels[cell], cell) { labels[cell] == locks.cells[cell] and arrivals[cell] == 0 }
  }
}

// Any other cell got its label from its source, which touches it and had that label earlier.
spec fn has_sources(
  shape: Shape,
  shades: [u8],
  painted: [Label],
  locks: Locks,
  labels: [Label],
  arrivals: [Size],
  sources: [Size],
) -> Bool {
  every cell in 0..painted.size {
    if painted[cell] == :unlabeled and not locks.has_cell(cell) and labels[cell] != :unlabeled {
      touches(shape, cell, sources[cell])
        and labels[sources[cell]] == labels[cell]
        and arrivals[sources[cell]] + step_time(shades[sources[cell]], shades[cell])
          == arrivals[cell]
    }
  }
}

// The race while it's being run. A cell is settled once it has had its turn to spread, and its
// label can't change after that. A locked cell is settled from the start.
type Race {
  shape: Shape,
  shades: ProofOnly<List<u8>>,
  painted: List<Label>,
  locks: Locks,
  reach: Size?,
  labels: List<Label>,
  arrivals: List<Size>,
  sources: ProofOnly<List<Size>>,
  is_settled: List<Bool>,
}
  claim has_sizes(@shape, @shades, @painted, @labels, @arrivals, @sources)
    and @is_settled.size == @painted.size
  claim keeps_paint(@painted, @labels, @arrivals)
  claim @locks.agree_with(@painted) and keeps_locks(@locks, @labels, @arrivals)
  claim has_sources(@shape, @shades, @painted, @locks, @labels, @arrivals, @sources)
  claim are_earned(course_of(@shape, @shades, @painted, @locks), @reach, @labels, @arrivals)
  claim every cell in 0..@painted.size {
    if @locks.has_cell(cell) {
      @is_settled[cell]
    } else if @painted[cell] == :unlabeled and @labels[cell] != :unlabeled {
      @is_settled[@sources[cell]]
    }
  }

// With a `reach`, the labels stop wherever they are at that time.
pub fn grow(
  shape: Shape,
  shades: [u8],
  painted: List<Label>,
  locks: Locks,
  reach: Size? = none,
) -> Growth {
  require painted.size == shape.cell_count() and shades.size == painted.size
  require locks.fit(painted)
  claim result.shape == shape and result.shades == shades
  claim result.painted == painted and result.locks == locks and result.reach == reach

  // With no limit on its reach, and no lock, one painted cell is enough to label the whole block.
  claim if reach is none and locks.bones.is_empty() and painted.any(label => label != :unlabeled) {
    not result.labels.has(:unlabeled)
  }

  var race = Race {
    shape,
    shades: proof_only(shades),
    painted,
    locks,
    reach,
    labels: List.filled_by(painted.size, cell => if locks.has_cell(cell) {
      locks.cells[cell]
    } else {
      painted[cell]
    }),
    arrivals: List.filled(painted.size, Size(0)),
    sources: proof_only(List.filled(painted.size, Size(0))),
    is_settled: locks.cells.map(bone => bone != :unlabeled),
  }

  var frontier = starting_line(painted, locks)
  spec var now = 0
  loop {
    invariant race.shape == shape
      and race.shades == shades
      and race.painted == painted
      and race.locks == locks
      and race.reach == reach
    invariant race.is_tracked_by(frontier) and race.is_at(now)
    invariant every cell in 0..painted.size {
      if race.is_settled[cell] and not locks.has_cell(cell) { race.has_spread(cell) }
    }

    cell = frontier.next() else break
    if race.is_settled[cell] { continue }
    spec now = race.arrivals[cell]
    race.is_settled[cell] = true
    race.spread(cell, shades, edit frontier)
  }

  proof nothing_is_beaten(race)
  proof all_or_nothing(shape, race.labels)
  Growth {
    shape,
    shades: race.shades,
    painted,
    locks,
    reach,
    labels: race.labels,
    arrivals: race.arrivals,
    sources: race.sources,
  }
}

// The same race, as it stood at an earlier time.
pub fn Growth.held_back(take self, reach: Size?) -> Growth {
  require @reach is none or (reach is some(limit) and is_within(@reach, limit))
  claim result.shape == @shape and result.shades == @shades
  claim result.painted == @painted and result.locks == @locks and result.reach == reach
  claim every cell in 0..@labels.size {
    if allows(reach, @arrivals[cell]) {
      result.labels[cell] == @labels[cell] and result.arrivals[cell] == @arrivals[cell]
    } else {
      result.labels[cell] == :unlabeled
    }
  }

  limit = reach else return self
  labels = List.filled_by(@labels.size, cell => {
    if @arrivals[cell] > limit { Label.unlabeled } else { @labels[cell] }
  })

  arrivals = @arrivals.map(time => if time > limit { Size(0) } else { time })
  Growth { ..self, reach, labels, arrivals }
}

fn starting_line(painted: [Label], locks: Locks) -> Frontier {
  require locks.cells.size == painted.size
  claim every cell: Size {
    every time: Size {
      result.has(cell, time)
        == (time == 0
          and cell < painted.size
          and painted[cell] != :unlabeled
          and not locks.has_cell(cell))
    }
  }

  var frontier = Frontier()
  for at, label in painted {
    if label != :unlabeled and not locks.has_cell(at) { frontier.add(at, 0) }
  }

  frontier
}

// Offers a settled cell's label to each of its neighbors.
fn Race.spread(edit self, cell: Size, shades: [u8], edit frontier: Frontier) {
  proved require cell < @labels.size
    and @is_settled[cell]
    and not @locks.has_cell(cell)
    and @shades == shades
  proved require @is_tracked_by(frontier) and @is_at(@arrivals[cell])
  claim @is_tracked_by(frontier) and @is_at(@arrivals[cell]) and @follows(old self)
  claim @has_spread(cell)

  spot = @shape.spot_of(cell)
  for at, direction in Direction.all {
    invariant @is_tracked_by(frontier) and @follows(old self) and @is_at(@arrivals[cell])
    invariant @has_spread_sideways(cell, at)

    next = @shape.beside(spot, direction) else continue
    arrival = @arrivals[cell] + delay(shades[cell], shades[next])
    if is_within(@reach, arrival) { @offer(cell, next, arrival, edit frontier) }
  }

  proof six_sides_surround(self, cell)
}

// In a dead heat the label that's listed first wins, so nothing depends on the order of the work.
fn Race.offer(edit self, from: Size, to: Size, arrival: Size, edit frontier: Frontier) {
  proved require touches(@shape, from, to) and @is_settled[from] and not @locks.has_cell(from)
  proved require arrival == @arrivals[from] + step_time(@shades[from], @shades[to])
  proved require allows(@reach, arrival) and @is_tracked_by(frontier) and @is_at(@arrivals[from])
  claim @is_tracked_by(frontier) and @is_at(@arrivals[from]) and @follows(old self)
  claim @has_offered(from, to)

  if @is_settled[to] { return }
  (label, holder) = (@labels[from], @labels[to])
  is_ahead = arrival < @arrivals[to] or (arrival == @arrivals[to] and Int(label) < Int(holder))
  if holder != :unlabeled and not is_ahead { return }
  @labels[to] = label
  @arrivals[to] = arrival
  @sources = proof_only(@sources.with_item_at(to, from))
  frontier.add(to, arrival)
}
