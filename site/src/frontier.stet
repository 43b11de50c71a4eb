// Cells that are waiting for their turn, earliest first. Times are small whole numbers, so a bucket
// for each is much quicker than a heap.

pub type Frontier { buckets: List<List<Size>>, now: Size }
  claim every time in 0..@buckets.size {
    if time < @now { @buckets[time].is_empty() }
  }

pub spec fn Frontier.has(self, cell: Size) -> Bool {
  any time in 0..@buckets.size { @buckets[time].has(cell) }
}

pub fn Frontier.new() -> Frontier {
  claim every cell: Size { not result.has(cell) }

  Frontier { buckets: [], now: 0 }
}

pub fn Frontier.add(edit self, cell: Size, time: Size) {
  claim every other: Size { @has(other) == (other == cell or (old self).has(other)) }

  while @buckets.size <= time { @buckets.push([]) }
  @buckets[time].push(cell)
  @now = min(@now, time)
}

// Takes out one of the earliest cells. A cell that was added twice comes out twice.
pub fn Frontier.next(edit self) -> Size? {
  claim every cell: Size { (old self).has(cell) == (@has(cell) or result == cell) }
  claim if result is none {
    every cell: Size { not @has(cell) }
  }

  while @now < @buckets.size {
    if @buckets[@now].pop() is some(cell) { return cell }
    @now += 1
  }

  none
}

test "cells come out in order of time" (times: List<u8>) {
  var frontier = Frontier(), taken = List<u8>()
  for cell, time in times { frontier.add(cell, time) }
  while frontier.next() is some(cell) { taken.push(times[cell]) }
  expect taken == times.sorted()
}
