// Finds the cells that a second label very nearly won.
import ./block { Direction }
import ./frontier { Frontier }
import ./growth { Growth, delay, is_within }
import ./labels { Label }

// It's a near tie if the runner-up took at most half as long again as the winner.
fn is_close(winner: Size, runner_up: Size) -> Bool { 2 * runner_up <= 3 * winner }

// The reach holds back the winners, and not their rivals. So to find the near ties, the race has to
// be run for as long as a rival could take.
pub fn lookahead(reach: Size?) -> Size? { reach.map(limit => 3 * limit / 2) }

// The label that nearly won each cell, or `unlabeled` where none did. A cell that's beyond the
// reach has no winner, and so no rival.
pub fn near_ties(growth: Growth, shades: [u8], reach: Size?) -> List<Label> {
  require growth.reach == lookahead(reach)

  chase = run_chase(growth, shades)
  List.filled_by(growth.labels.size, cell => {
    winner = growth.arrivals[cell]
    if is_within(reach, winner) and is_close(winner, chase.arrivals[cell]) {
      chase.labels[cell]
    } else {
      :unlabeled
    }
  })
}

// A second race, for second place. Each label carries on past its border into the cells that
// others won, though never through a painted one.
type Chase { labels: List<Label>, arrivals: List<Size>, frontier: Frontier }

fn run_chase(growth: Growth, shades: [u8]) -> Chase {
  size = growth.labels.size
  var chase = Chase {
    labels: List.filled(size, Label.unlabeled),
    arrivals: List.filled(size, Size(0)),
    frontier: Frontier(),
  }

  for cell, label in growth.labels {
    if label != :unlabeled {
      chase.spread(growth, shades, cell, label, growth.arrivals[cell])
    }
  }

  var is_settled = List.filled(size, false)
  while chase.frontier.next() is some(cell) {
    if is_settled[cell] { continue }
    is_settled[cell] = true
    chase.spread(growth, shades, cell, chase.labels[cell], chase.arrivals[cell])
  }

  chase
}

fn Chase.spread(edit self, growth: Growth, shades: [u8], cell: Size, label: Label, time: Size) {
  spot = growth.shape.spot_of(cell)
  for direction in Direction.all {
    next = growth.shape.beside(spot, direction) else continue
    winner = growth.labels[next]
    if winner == label or winner == :unlabeled or growth.painted[next] != :unlabeled { continue }
    arrival = time + delay(shades[cell], shades[next])
    if not is_within(growth.reach, arrival) { continue }
    if @labels[next] == :unlabeled or arrival < @arrivals[next] {
      (@labels[next], @arrivals[next]) = (label, arrival)
      @frontier.add(next, arrival)
    }
  }
}
