// Chooses the slice that most needs another look.
import ./block { Shape, Spot }
import ./labels { Label }
import ./report { heart_of }
import ./slices { Plane, Slice }

// Claims speak of doubt in these terms, which the code doesn't use.
pub spec data Outcome { shape: Shape, labels: [Label], rivals: [Label] }

pub spec fn Outcome.is_in_doubt(self, cell: Int) -> Bool {
  0 <= cell < min(@labels.size, @rivals.size)
    and (@labels[cell] == :unlabeled or @rivals[cell] != :unlabeled)
}

spec fn Outcome.is_in_doubt_on(self, plane: Plane, index: Int, cell: Int) -> Bool {
  @is_in_doubt(cell) and @shape.spot_of(cell).along(plane.through) == index
}

pub spec fn Outcome.doubt_on(self, plane: Plane, index: Int) -> Int {
  range_list(0, @labels.size).count(cell => @is_in_doubt_on(plane, index, cell))
}

pub proof fn every_doubt_is_counted(outcome: Outcome) {
  require outcome.labels.size == outcome.shape.cell_count()
  claim if every index in 0..outcome.shape.height { outcome.doubt_on(:top, index) == 0 } {
    every cell in 0..outcome.labels.size { not outcome.is_in_doubt(cell) }
  }

  prove every cell in 0..outcome.labels.size {
    if outcome.is_in_doubt(cell) {
      0 <= outcome.shape.spot_of(cell).z < outcome.shape.height
        and outcome.doubt_on(:top, outcome.shape.spot_of(cell).z) > 0
    }
  }
}

// How many doubtful cells each slice has.
pub data Doubts { top: List<Size>, front: List<Size>, side: List<Size> }

pub fn Doubts.of(shape: Shape, doubtful: [Spot]) -> Doubts {
  claim every plane: Plane {
    result.along(plane).size == plane.slice_count(shape)
      and every index in 0..plane.slice_count(shape) {
        result.along(plane)[index] == doubtful.count(spot => spot.along(plane.through) == index)
      }
  }

  Doubts {
    top: count_by_slice(shape, doubtful, :top),
    front: count_by_slice(shape, doubtful, :front),
    side: count_by_slice(shape, doubtful, :side),
  }
}

pub fn Doubts.along(self, plane: Plane) -> [Size] {
  match plane {
    :top => @top
    :front => @front
    :side => @side
  }
}

fn count_by_slice(shape: Shape, spots: [Spot], plane: Plane) -> List<Size> {
  claim result.size == plane.slice_count(shape)
  claim every index in 0..result.size {
    result[index] == spots.count(spot => spot.along(plane.through) == index)
  }

  var counts = List.filled(plane.slice_count(shape), Size(0))
  for spot in spots { counts[spot.along(plane.through)] += 1 }

  counts
}

// The slice with the most doubtful cells, or none if there's no doubt anywhere. Among equals it's
// the one nearest the middle, where there's most likely to be bone.
pub fn Doubts.worst_slice(self) -> Slice? {
  spec most = if result is some(slice) { @along(slice.plane)[slice.index] } else { 0 }
  claim every plane: Plane {
    every count in @along(plane) { count <= most }
  }

  claim if result is not none { most > 0 }

  var worst: Slice? = none, highest: Size = 0
  for plane in Plane.all {
    index = peak(@along(plane)) else continue
    if @along(plane)[index] > highest {
      (worst, highest) = (Slice { plane, index }, @along(plane)[index])
    }
  }

  worst
}

fn peak(counts: [Size]) -> Size? {
  claim if result is some(index) {
    index < counts.size and every count in counts { count <= counts[index] }
  } else {
    counts.is_empty()
  }

  if counts.is_empty() { return none }
  var best: Size = counts.size / 2
  for index, count in counts {
    is_nearer = (index - counts.size / 2).abs() < (best - counts.size / 2).abs()
    if count > counts[best] or (count == counts[best] and is_nearer) { best = index }
  }

  best
}

// A cell is in doubt if it has no label, or if a rival nearly won it.
pub fn doubtful_spots(shape: Shape, labels: [Label], rivals: [Label]) -> List<Spot> {
  require rivals.size == labels.size
  spec outcome = Outcome { shape, labels, rivals }
  claim every plane: Plane {
    every index: Int {
      result.count(spot => spot.along(plane.through) == index) == outcome.doubt_on(plane, index)
    }
  }

  var spots = List<Spot>()
  for cell, label in labels {
    invariant every plane: Plane {
      every index: Int {
        spots.count(spot => spot.along(plane.through) == index)
          == range_list(0, cell).count(other => outcome.is_in_doubt_on(plane, index, other))
      }
    }

    if label == :unlabeled or rivals[cell] != :unlabeled { spots.push(shape.spot_of(cell)) }
  }

  spots
}

// The commonest kind of doubt on a slice.
pub type Dispute = unreached | between(Label, Label)

// `spot` is in the thick of the dispute.
pub data Advice { slice: Slice, doubtful: Size, dispute: Dispute, spot: Spot }

// Whether a cell of this slice is in doubt for this reason.
pub spec fn Outcome.has_dispute(self, slice: Slice, cell: Size, dispute: Dispute) -> Bool {
  if not @is_in_doubt_on(slice.plane, slice.index, cell) { return false }
  (winner, rival) = (@labels[cell], @rivals[cell])
  match dispute {
    :unreached => winner == :unlabeled
    :between(one, other) =>
      winner != :unlabeled and ((winner, rival) == (one, other) or (winner, rival) == (other, one))
  }
}

pub fn advise(shape: Shape, doubts: Doubts, labels: [Label], rivals: [Label]) -> Advice? {
  require labels.size == shape.cell_count() and rivals.size == labels.size
  spec outcome = Outcome { shape, labels, rivals }
  claim result?.slice == doubts.worst_slice()
  claim if result is some(advice) {
    advice.doubtful == doubts.along(advice.slice.plane)[advice.slice.index]
      and shape.contains(advice.spot)
      and outcome.has_dispute(advice.slice, shape.cell_at(advice.spot), advice.dispute)
  }

  slice = try doubts.worst_slice()
  var disputes = Map<Dispute, List<Size>>()
  for cell in slice.cells(shape) {
    invariant every dispute, cells in disputes {
      every member in cells { outcome.has_dispute(slice, member, dispute) }
    }

    if dispute_over(labels[cell], rivals[cell]) is some(dispute) {
      disputes.get_or_insert(dispute, []).push(cell)
    }
  }

  (dispute, cells) = disputes
      .map((dispute, cells) => (dispute, cells))
      .max_by(entry => entry.1.size)
    else panic("the worst slice has a doubtful cell")
  Advice {
    slice,
    doubtful: doubts.along(slice.plane)[slice.index],
    dispute,
    spot: heart_of(shape, cells),
  }
}

fn dispute_over(winner: Label, rival: Label) -> Dispute? {
  if winner == :unlabeled { return :unreached }
  if rival == :unlabeled { return none }
  if Int(winner) > Int(rival) { :between(rival, winner) } else { :between(winner, rival) }
}
