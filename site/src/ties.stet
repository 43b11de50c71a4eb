// Finds the cells that a second label very nearly won.
import ./block { Direction }
import ./frontier { Frontier }
import ./growth { Growth, delay }
import ./labels { Label }

// It's a near tie if the runner-up took at most half as long again as the winner.
fn is_close(winner: Size, runner_up: Size) -> Bool { 2 * runner_up <= 3 * winner }

// The label that nearly won each cell, or `unlabeled` where none did.
pub fn near_ties(growth: Growth, shades: [u8]) -> List<Label> {
  chase = run_chase(growth, shades)
  List.filled_by(growth.labels.size, cell => {
    if is_close(growth.arrivals[cell], chase.arrivals[cell]) {
      chase.labels[cell]
    } else {
      :unlabeled
    }
  })
}

// A second race, for second place. Each label carries on past its border into the cells that
// others won, though never through a painted one.
type Chase { labels: List<Label>, arrivals: List<Size>, frontier: Frontier }

fn run_chase(growth: Growth, shades: [u8]) -> Chase {
  size = growth.labels.size
  var chase = Chase {
    labels: List.filled(size, Label.unlabeled),
    arrivals: List.filled(size, Size(0)),
    frontier: Frontier(),
  }

  for cell, label in growth.labels {
    if label != :unlabeled {
      chase.spread(growth, shades, cell, label, growth.arrivals[cell])
    }
  }

  var is_settled = List.filled(size, false)
  while chase.frontier.next() is some(cell) {
    if is_settled[cell] { continue }
    is_settled[cell] = true
    chase.spread(growth, shades, cell, chase.labels[cell], chase.arrivals[cell])
  }

  chase
}

fn Chase.spread(edit self, growth: Growth, shades: [u8], cell: Size, label: Label, time: Size) {
  spot = growth.shape.spot_of(cell)
  for direction in Direction.all {
    next = growth.shape.beside(spot, direction) else continue
    winner = growth.labels[next]
    if winner == label or winner == :unlabeled or growth.painted[next] != :unlabeled { continue }
    arrival = time + delay(shades[cell], shades[next])
    if @labels[next] == :unlabeled or arrival < @arrivals[next] {
      (@labels[next], @arrivals[next]) = (label, arrival)
      @frontier.add(next, arrival)
    }
  }
}
