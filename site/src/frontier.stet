// Cells that are waiting for their turn, earliest first. Times are small whole numbers, so a bucket
// for each is much quicker than a heap.

pub type Frontier { buckets: List<List<Size>>, pub readonly now: Size }
  claim every time in 0..@buckets.size {
    if time < @now { @buckets[time].is_empty() }
  }

pub spec fn Frontier.has(self, cell: Size, time: Size) -> Bool {
  time < @buckets.size and @buckets[time].has(cell)
}

pub fn Frontier.new() -> Frontier {
  claim every cell: Size {
    every time: Size { not result.has(cell, time) }
  }

  Frontier { buckets: [], now: 0 }
}

pub fn Frontier.add(edit self, cell: Size, time: Size) {
  claim every other: Size {
    every at: Size {
      @has(other, at) == ((other == cell and at == time) or (old self).has(other, at))
    }
  }

  while @buckets.size <= time { @buckets.push([]) }
  @buckets[time].push(cell)
  @now = min(@now, time)
}

// Takes out one of the earliest cells, whose time is then `now`. A cell that was added twice comes
// out twice.
pub fn Frontier.next(edit self) -> Size? {
  claim if result is some(cell) { (old self).has(cell, @now) }
  claim every cell: Size {
    every time: Size {
      if (old self).has(cell, time) {
        result is not none and time >= @now and (@has(cell, time) or result == cell)
      } else {
        not @has(cell, time)
      }
    }
  }

  while @now < @buckets.size {
    if @buckets[@now].pop() is some(cell) { return cell }
    @now += 1
  }

  none
}

test "cells come out in order of time" (times: List<u8>) {
  var frontier = Frontier(), taken = List<u8>()
  for cell, time in times { frontier.add(cell, time) }
  while frontier.next() is some(cell) { taken.push(times[cell]) }
  expect taken == times.sorted()
}
