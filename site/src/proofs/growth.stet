// What follows from the claims in growth.stet, in the words of the spec.
part of growth

// A chain of touching cells, all with one label, that ends on a cell painted with that label.
spec fn is_trail(growth: Growth, trail: [Size], label: Label) -> Bool {
  trail.size > 0
    and (every step in trail { step < growth.labels.size and growth.labels[step] == label })
    and (every i in 1..trail.size { touches(growth.shape, trail[i - 1], trail[i]) })
    and growth.painted[trail[trail.size - 1]] == label
}

spec fn trail_from(growth: Growth, cell: Size) -> [Size] {
  require cell < growth.labels.size and growth.labels[cell] != :unlabeled
  require not growth.locks.has_cell(cell)
  decreases growth.arrivals[cell]

  if growth.painted[cell] != :unlabeled { return [cell] }
  [cell] + trail_from(growth, growth.sources[cell])
}

// Every grown region connects to a stroke of the same label. The next lemma is for a locked one.
pub proof fn connects_to_a_stroke(growth: Growth, cell: Size) {
  require cell < growth.labels.size and growth.labels[cell] != :unlabeled
  require not growth.locks.has_cell(cell)
  claim is_trail(growth, trail_from(growth, cell), growth.labels[cell])
  claim trail_from(growth, cell)[0] == cell

  // The slider promises that a label spreads "so many cells at most".
  claim trail_from(growth, cell).size - 1 <= growth.arrivals[cell]
  claim allows(growth.reach, trail_from(growth, cell).size - 1)
  decreases growth.arrivals[cell]

  if growth.painted[cell] == :unlabeled { connects_to_a_stroke(growth, growth.sources[cell]) }
}

// A locked bone still has the trails that it had when it was locked. The paint on its cells is
// still there, since `Locks.admit` lets no stroke cover one.
pub proof fn a_lock_keeps_its_trails(when_locked: Growth, later: Growth, cell: Size) {
  require later.shape == when_locked.shape and cell < when_locked.labels.size

  spec bone = when_locked.labels[cell]

  require bone.is_bone() and not when_locked.locks.bones.has(bone)
  require every other in 0..later.labels.size {
    if when_locked.labels[other] == bone {
      later.locks.cells[other] == bone and later.painted[other] == when_locked.painted[other]
    }
  }

  claim is_trail(later, trail_from(when_locked, cell), bone)
  claim trail_from(when_locked, cell)[0] == cell

  // It was a trail then, and none of its cells has changed.
  connects_to_a_stroke(when_locked, cell)
}

// Whether two races differ only in that the second has a bone locked as the first left it.
pub spec fn adds_a_lock(before: Growth, after: Growth, bone: Label) -> Bool {
  after.shape == before.shape
    and after.shades == before.shades
    and after.painted == before.painted
    and after.reach == before.reach
    and (every label: Label {
      after.locks.bones.has(label) == (label == bone or before.locks.bones.has(label))
    })
    and every cell in 0..before.labels.size {
      after.locks.cells[cell]
        == if before.labels[cell] == bone { bone } else { before.locks.cells[cell] }
    }
}

// A lock opens no route, and closes none that a winner took.
pub proof fn a_lock_moves_no_border(before: Growth, after: Growth, bone: Label, cell: Size) {
  require adds_a_lock(before, after, bone) and cell < before.labels.size
  claim after.labels[cell] == before.labels[cell]

  if after.locks.has_cell(cell) { return }
  if before.labels[cell] != :unlabeled { the_winning_route_stays(before, after, bone, cell) }
  if after.labels[cell] != :unlabeled {
    no_route_is_new(before, after, bone, after.labels[cell], cell, after.arrivals[cell])
  }
}

// The rest of this file only serves the proofs in growth.stet.

spec fn has_sizes(
  shape: Shape,
  shades: [u8],
  painted: [Label],
  labels: [Label],
  arrivals: [Size],
  sources: [Size],
) -> Bool {
  painted.size == shape.cell_count()
    and shades.size == painted.size
    and labels.size == painted.size
    and arrivals.size == painted.size
    and sources.size == painted.size
}

spec fn course_of(shape: Shape, shades: [u8], painted: [Label], locks: Locks) -> Course {
  Course { shape, shades, painted, locks }
}

// Each labeled cell has had its turn or is waiting for it at its own time, and no other cell has or
// is. A cell may also be waiting at a later time, which has since been beaten.
pub spec fn is_waiting_in(
  frontier: Frontier,
  labels: [Label],
  arrivals: [Size],
  is_settled: [Bool],
) -> Bool {
  require arrivals.size == labels.size and is_settled.size == labels.size

  has_every_cell = every cell in 0..labels.size {
    if is_settled[cell] {
      labels[cell] != :unlabeled
    } else if labels[cell] != :unlabeled {
      frontier.has(cell, arrivals[cell])
    }
  }

  has_every_cell and every cell: Size {
    every time: Size {
      if frontier.has(cell, time) {
        cell < labels.size and labels[cell] != :unlabeled and arrivals[cell] <= time
      }
    }
  }
}

spec fn Race.is_tracked_by(self, frontier: Frontier) -> Bool {
  is_waiting_in(frontier, @labels, @arrivals, @is_settled)
}

// Cells have their turns in order of time.
spec fn Race.is_at(self, now: Int) -> Bool {
  every cell in 0..@labels.size {
    if @is_settled[cell] {
      @arrivals[cell] <= now
    } else if @labels[cell] != :unlabeled {
      @arrivals[cell] >= now
    }
  }
}

// Spreading settles nothing, leaves the settled cells alone, and only gives a cell to a better
// offer.
spec fn Race.follows(self, earlier: Race) -> Bool {
  @shape == earlier.shape
    and @shades == earlier.shades
    and @painted == earlier.painted
    and @locks == earlier.locks
    and @reach == earlier.reach
    and @is_settled == earlier.is_settled
    and every cell in 0..@labels.size {
      if @is_settled[cell] {
        @labels[cell] == earlier.labels[cell] and @arrivals[cell] == earlier.arrivals[cell]
      } else if earlier.labels[cell] != :unlabeled {
        @holds_off(cell, earlier.labels[cell], earlier.arrivals[cell])
      }
    }
}

// The cell has a label, and wouldn't give it up for this one.
spec fn Race.holds_off(self, cell: Size, label: Label, time: Int) -> Bool {
  require cell < @labels.size

  @labels[cell] != :unlabeled and not beats(label, time, @labels[cell], @arrivals[cell])
}

spec fn Race.has_offered(self, from: Size, to: Size) -> Bool {
  require from < @labels.size and to < @labels.size

  arrival = @arrivals[from] + step_time(@shades[from], @shades[to])
  if allows(@reach, arrival) { @holds_off(to, @labels[from], arrival) }
}

spec fn Race.has_spread(self, cell: Size) -> Bool {
  every other in 0..@labels.size {
    if touches(@shape, cell, other) { @has_offered(cell, other) }
  }
}

// The same, for the first `count` directions.
spec fn Race.has_spread_sideways(self, cell: Size, count: Int) -> Bool {
  require cell < @labels.size and count <= 6

  every at in 0..count {
    if @shape.beside(@shape.spot_of(cell), Direction.all[at]) is some(other) {
      @has_offered(cell, other)
    }
  }
}

proof fn six_sides_surround(race: Race, cell: Size) {
  require cell < race.labels.size and race.has_spread_sideways(cell, 6)
  claim race.has_spread(cell)

  prove every other in 0..race.labels.size {
    if touches(race.shape, cell, other) { race.has_offered(cell, other) }
  } by {
    block.touching_is_beside(race.shape, cell, other)
  }
}

spec fn Race.is_over(self) -> Bool {
  every cell in 0..@labels.size {
    if @labels[cell] != :unlabeled and not @locks.has_cell(cell) { @has_spread(cell) }
  }
}

spec fn Race.course(self) -> Course { course_of(@shape, @shades, @painted, @locks) }

// If no single step would win a cell, then no route would.
proof fn nothing_is_beaten(race: Race) {
  require race.is_over()
  claim are_unbeaten(race.course(), race.reach, race.labels, race.arrivals)

  prove every cell in 0..race.labels.size {
    every label: Label {
      every time: Int {
        if can_reach(race.course(), label, cell, time) and allows(race.reach, time) {
          race.holds_off(cell, label, time)
        }
      }
    }
  } by {
    no_route_wins(race, label, cell, time)
  }
}

proof fn no_route_wins(race: Race, label: Label, cell: Size, time: Int) {
  require race.is_over() and cell < race.labels.size
  require can_reach(race.course(), label, cell, time) and allows(race.reach, time)
  claim race.holds_off(cell, label, time)
  decreases time

  if race.painted[cell] != :unlabeled or race.locks.stop(label, cell) { return }
  prove every from in 0..race.labels.size {
    if touches(race.shape, from, cell)
        and can_reach(
          race.course(),
          label,
          from,
          time - step_time(race.shades[from], race.shades[cell]),
        ) {
      race.holds_off(cell, label, time)
    }
  } by {
    no_route_wins(race, label, from, time - step_time(race.shades[from], race.shades[cell]))
  }
}

// Every cell that touches this one has a label.
spec fn is_surrounded(shape: Shape, labels: [Label], cell: Size) -> Bool {
  every other in 0..labels.size {
    if touches(shape, cell, other) { labels[other] != :unlabeled }
  }
}

// If no labeled cell touches an unlabeled one, then one labeled cell means that they all are.
proof fn all_or_nothing(shape: Shape, labels: [Label]) {
  require labels.size == shape.cell_count()
  claim if has_no_loose_ends(shape, labels) and labels.any(label => label != :unlabeled) {
    not labels.has(:unlabeled)
  }

  if not has_no_loose_ends(shape, labels) { return }
  start = labels.find_where(label => label != :unlabeled) else return
  prove every cell in 0..labels.size { labels[cell] != :unlabeled } by {
    walk(shape, labels, shape.spot_of(start), shape.spot_of(cell))
  }
}

spec fn has_no_loose_ends(shape: Shape, labels: [Label]) -> Bool {
  every cell in 0..labels.size {
    if labels[cell] != :unlabeled { is_surrounded(shape, labels, cell) }
  }
}

// Steps from a labeled spot toward another, one neighbor at a time.
proof fn walk(shape: Shape, labels: [Label], from: Spot, to: Spot) {
  require labels.size == shape.cell_count() and shape.contains(from) and shape.contains(to)
  require has_no_loose_ends(shape, labels)
  require labels[shape.cell_at(from)] != :unlabeled
  claim labels[shape.cell_at(to)] != :unlabeled
  decreases (from.x - to.x).abs() + (from.y - to.y).abs() + (from.z - to.z).abs()

  if from == to { return }
  axis: Axis = if from.x != to.x { :x } else if from.y != to.y { :y } else { :z }
  next =
    from.moved_to(axis, from.along(axis) + if from.along(axis) < to.along(axis) { 1 } else { -1 })
  walk(shape, labels, next, to)
}

// A winner's route keeps to its own cells, and so misses those that are locked.
proof fn the_winning_route_stays(before: Growth, after: Growth, bone: Label, cell: Size) {
  require adds_a_lock(before, after, bone) and cell < before.labels.size
  require before.labels[cell] != :unlabeled and not after.locks.has_cell(cell)
  claim can_reach(after.course(), before.labels[cell], cell, before.arrivals[cell])
  decreases before.arrivals[cell]

  if before.painted[cell] == :unlabeled {
    the_winning_route_stays(before, after, bone, before.sources[cell])
  }
}

proof fn no_route_is_new(
  before: Growth,
  after: Growth,
  bone: Label,
  label: Label,
  cell: Size,
  time: Int,
) {
  require adds_a_lock(before, after, bone) and cell < before.labels.size
  require can_reach(after.course(), label, cell, time) and not after.locks.bones.has(label)
  claim can_reach(before.course(), label, cell, time)
  decreases time

  if before.painted[cell] != :unlabeled { return }
  prove every from in 0..before.labels.size {
    if touches(before.shape, from, cell)
        and can_reach(
          after.course(),
          label,
          from,
          time - step_time(before.shades[from], before.shades[cell]),
        ) {
      can_reach(before.course(), label, cell, time)
    }
  } by {
    no_route_is_new(
      before,
      after,
      bone,
      label,
      from,
      time - step_time(before.shades[from], before.shades[cell]),
    )
  }
}
