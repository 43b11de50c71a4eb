// This file only serves the proofs in ties.stet.
part of ties

// Each runner-up differs from its cell's winner, and could be there at the time that's recorded.
spec fn Chase.is_sound(self, growth: Growth) -> Bool {
  @labels.size == growth.labels.size and every cell in 0..@labels.size {
    if @labels[cell] != :unlabeled {
      growth.labels[cell] != :unlabeled
        and growth.labels[cell] != @labels[cell]
        and can_reach(growth.course(), @labels[cell], cell, @arrivals[cell])
    }
  }
}

// As in the first race, each labeled cell has had its turn or is waiting for it, in order of time.
spec fn Chase.is_tracked(self) -> Bool {
  is_waiting_in(@frontier, @labels, @arrivals, @is_settled) and every cell in 0..@labels.size {
    if @labels[cell] != :unlabeled and not @is_settled[cell] { @has_settled_by(@arrivals[cell]) }
  }
}

spec fn Chase.has_settled_by(self, time: Int) -> Bool {
  every cell in 0..@labels.size {
    if @is_settled[cell] { @arrivals[cell] <= time }
  }
}

spec fn Chase.holds_off(self, cell: Size, time: Int) -> Bool {
  cell < @labels.size and @labels[cell] != :unlabeled and @arrivals[cell] <= time
}

// Spreading settles nothing, leaves the settled cells alone, and only gives a cell to a better
// offer.
spec fn Chase.follows(self, earlier: Chase) -> Bool {
  @is_settled == earlier.is_settled and every cell in 0..@labels.size {
    if @is_settled[cell] {
      @labels[cell] == earlier.labels[cell] and @arrivals[cell] == earlier.arrivals[cell]
    } else if earlier.labels[cell] != :unlabeled {
      @holds_off(cell, earlier.arrivals[cell])
    }
  }
}

spec fn Chase.has_offered(
  self,
  growth: Growth,
  from: Size,
  to: Size,
  label: Label,
  time: Int,
) -> Bool {
  require from < growth.labels.size and to < growth.labels.size

  arrival = time + step_time(growth.shades[from], growth.shades[to])
  is_open = growth.labels[to] != label
    and growth.labels[to] != :unlabeled
    and growth.painted[to] == :unlabeled
    and not growth.locks.has_cell(to)
  if is_open and allows(growth.reach, arrival) { @holds_off(to, arrival) }
}

spec fn Chase.has_spread(self, growth: Growth, cell: Size, label: Label, time: Int) -> Bool {
  every other in 0..growth.labels.size {
    if touches(growth.shape, cell, other) { @has_offered(growth, cell, other, label, time) }
  }
}

// The same, for the first `count` directions.
spec fn Chase.has_spread_sideways(
  self,
  growth: Growth,
  cell: Size,
  label: Label,
  time: Int,
  count: Int,
) -> Bool {
  require cell < growth.labels.size and count <= 6

  every at in 0..count {
    if growth.shape.beside(growth.shape.spot_of(cell), Direction.all[at]) is some(other) {
      @has_offered(growth, cell, other, label, time)
    }
  }
}

proof fn six_sides_surround(chase: Chase, growth: Growth, cell: Size, label: Label, time: Int) {
  require cell < growth.labels.size and chase.has_spread_sideways(growth, cell, label, time, 6)
  claim chase.has_spread(growth, cell, label, time)

  prove every other in 0..growth.labels.size {
    if touches(growth.shape, cell, other) { chase.has_offered(growth, cell, other, label, time) }
  } by {
    block.touching_is_beside(growth.shape, cell, other)
  }
}

spec fn Chase.has_winners_spread(self, growth: Growth, count: Int) -> Bool {
  require count <= growth.labels.size

  every cell in 0..count {
    if growth.labels[cell] != :unlabeled and not growth.locks.has_cell(cell) {
      @has_spread(growth, cell, growth.labels[cell], growth.arrivals[cell])
    }
  }
}

spec fn Chase.is_over(self, growth: Growth) -> Bool {
  @is_sound(growth)
    and @has_winners_spread(growth, growth.labels.size)
    and every cell in 0..@labels.size {
      if @labels[cell] != :unlabeled { @has_spread(growth, cell, @labels[cell], @arrivals[cell]) }
    }
}

// A label that lost a cell is no quicker than the runner-up there. One step earlier on its route,
// either it won, or the winner and the runner-up were both there as soon, and one of those two
// lost this cell too.
proof fn no_loser_is_quicker(chase: Chase, growth: Growth, label: Label, cell: Size, time: Int) {
  require chase.is_over(growth) and cell < growth.labels.size and label != growth.labels[cell]
  require can_reach(growth.course(), label, cell, time) and allows(growth.reach, time)
  claim chase.holds_off(cell, time)
  decreases time

  prove every from in 0..growth.labels.size {
    if touches(growth.shape, from, cell)
        and can_reach(
          growth.course(),
          label,
          from,
          time - step_time(growth.shades[from], growth.shades[cell]),
        ) {
      chase.holds_off(cell, time)
    }
  } by {
    spec earlier = time - step_time(growth.shades[from], growth.shades[cell])
    if label != growth.labels[from] { no_loser_is_quicker(chase, growth, label, from, earlier) }
  }
}

spec fn Chase.rival(self, growth: Growth, cell: Size) -> Label {
  require cell < @labels.size and cell < growth.labels.size

  if @arrivals[cell] <= growth.arrivals[cell] * 3 / 2 { @labels[cell] } else { :unlabeled }
}

proof fn finds_the_rival(chase: Chase, growth: Growth, cell: Size) {
  require chase.is_over(growth) and cell < growth.labels.size and growth.labels[cell] != :unlabeled

  spec deadline = growth.arrivals[cell] * 3 / 2
  spec rival = chase.rival(growth, cell)

  require allows(growth.reach, deadline)

  claim is_rival(growth.course(), cell, growth.labels[cell], deadline, rival)

  if rival != :unlabeled {
    race_rules.can_wait(growth.course(), rival, cell, chase.arrivals[cell], deadline)
  }

  prove every other: Label {
    every time: Int {
      if other != growth.labels[cell]
          and time <= deadline
          and can_reach(growth.course(), other, cell, time) {
        can_reach(growth.course(), rival, cell, time)
      }
    }
  } by {
    // The runner-up is there by that time, and can wait.
    no_loser_is_quicker(chase, growth, other, cell, time)
    race_rules.can_wait(growth.course(), rival, cell, chase.arrivals[cell], time)
  }
}
