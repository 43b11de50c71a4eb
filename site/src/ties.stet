// Finds the cells that a second label very nearly won.
import ./block { Direction, touches }
import ./frontier { Frontier }
import ./growth { Growth, delay, is_waiting_in, is_within }
import ./labels { Label }
import ./race_rules { allows, can_reach, is_rival, step_time }

part proofs/ties

// It's a near tie if the runner-up took at most half as long again as the winner.
fn is_close(winner: Size, runner_up: Size) -> Bool { 2 * runner_up <= 3 * winner }

// The reach holds back the winners, and not their rivals. So to find the near ties, the race has to
// be run for as long as a rival could take.
pub fn lookahead(reach: Size?) -> Size? { reach.map(limit => 3 * limit / 2) }

// The label that nearly won each cell, or `unlabeled` where none did. A cell that's beyond the
// reach has no winner, and so no rival.
pub fn near_ties(growth: Growth, shades: [u8], reach: Size?) -> List<Label> {
  require growth.reach == lookahead(reach)
  proved require growth.shades == shades
  claim result.size == growth.labels.size
  claim every cell in 0..result.size {
    if growth.labels[cell] != :unlabeled and allows(reach, growth.arrivals[cell]) {
      is_rival(
        growth.course(),
        cell,
        growth.labels[cell],
        growth.arrivals[cell] * 3 / 2,
        result[cell],
      )
    } else {
      result[cell] == :unlabeled
    }
  }

  chase = run_chase(growth, shades)
  prove every cell in 0..growth.labels.size {
    if growth.labels[cell] != :unlabeled and allows(reach, growth.arrivals[cell]) {
      is_rival(
        growth.course(),
        cell,
        growth.labels[cell],
        growth.arrivals[cell] * 3 / 2,
        chase.rival(growth, cell),
      )
    }
  } by {
    finds_the_rival(chase, growth, cell)
  }

  List.filled_by(growth.labels.size, cell => {
    winner = growth.arrivals[cell]
    if is_within(reach, winner) and is_close(winner, chase.arrivals[cell]) {
      chase.labels[cell]
    } else {
      :unlabeled
    }
  })
}

// A second race, for second place. Each label carries on past its border into the cells that
// others won, though never through a painted or a locked one.
type Chase { labels: List<Label>, arrivals: List<Size>, is_settled: List<Bool>, frontier: Frontier }
  claim @arrivals.size == @labels.size and @is_settled.size == @labels.size

fn run_chase(growth: Growth, shades: [u8]) -> Chase {
  proved require growth.shades == shades
  claim result.is_over(growth)

  size = growth.labels.size
  var chase = Chase {
    labels: List.filled(size, Label.unlabeled),
    arrivals: List.filled(size, Size(0)),
    is_settled: List.filled(size, false),
    frontier: Frontier(),
  }

  for cell, label in growth.labels {
    invariant chase.is_sound(growth)
      and chase.is_tracked()
      and chase.has_winners_spread(growth, cell)

    if label != :unlabeled and not growth.locks.has_cell(cell) {
      chase.spread(growth, shades, cell, label, growth.arrivals[cell])
    }
  }

  loop {
    invariant chase.is_sound(growth)
      and chase.is_tracked()
      and chase.has_winners_spread(growth, size)
    invariant every cell in 0..size {
      if chase.is_settled[cell] {
        chase.has_spread(growth, cell, chase.labels[cell], chase.arrivals[cell])
      }
    }

    cell = chase.frontier.next() else break
    if chase.is_settled[cell] { continue }
    chase.is_settled[cell] = true
    chase.spread(growth, shades, cell, chase.labels[cell], chase.arrivals[cell])
  }

  chase
}

fn Chase.spread(edit self, growth: Growth, shades: [u8], cell: Size, label: Label, time: Size) {
  proved require @is_sound(growth)
    and @is_tracked()
    and @has_settled_by(time)
    and growth.shades == shades
  proved require cell < growth.labels.size and can_reach(growth.course(), label, cell, time)
  proved require not growth.locks.bones.has(label)
  claim @is_sound(growth) and @is_tracked() and @follows(old self)
  claim @has_spread(growth, cell, label, time)

  spot = growth.shape.spot_of(cell)
  for at, direction in Direction.all {
    invariant @is_sound(growth) and @is_tracked() and @follows(old self)
    invariant @has_spread_sideways(growth, cell, label, time, at)

    next = growth.shape.beside(spot, direction) else continue
    winner = growth.labels[next]
    if winner == label or winner == :unlabeled or growth.painted[next] != :unlabeled { continue }
    if growth.locks.has_cell(next) { continue }
    arrival = time + delay(shades[cell], shades[next])
    if is_within(growth.reach, arrival) { @offer(next, label, arrival) }
  }

  proof six_sides_surround(self, growth, cell, label, time)
}

fn Chase.offer(edit self, cell: Size, label: Label, arrival: Size) {
  proved require cell < @labels.size
    and label != :unlabeled
    and @is_tracked()
    and @has_settled_by(arrival)
  claim @is_tracked() and @follows(old self) and @holds_off(cell, arrival)
  claim every other in 0..@labels.size {
    (@labels[other] == (old self).labels[other] and @arrivals[other] == (old self).arrivals[other])
      or (other == cell and @labels[other] == label and @arrivals[other] == arrival)
  }

  if @labels[cell] != :unlabeled and @arrivals[cell] <= arrival { return }
  (@labels[cell], @arrivals[cell]) = (label, arrival)
  @frontier.add(cell, arrival)
}
