// Chooses the slice that most needs another look.
import ./block { Shape, Spot }
import ./labels { Label }
import ./report { heart_of }
import ./slices { Plane, Slice }

// How many doubtful cells each slice has.
pub data Doubts { top: List<Size>, front: List<Size>, side: List<Size> }

pub fn Doubts.of(shape: Shape, doubtful: [Spot]) -> Doubts {
  claim every plane: Plane {
    result.along(plane).size == plane.slice_count(shape)
      and every index in 0..plane.slice_count(shape) {
        result.along(plane)[index] == doubtful.count(spot => spot.along(plane.through) == index)
      }
  }

  Doubts {
    top: count_by_slice(shape, doubtful, :top),
    front: count_by_slice(shape, doubtful, :front),
    side: count_by_slice(shape, doubtful, :side),
  }
}

pub fn Doubts.along(self, plane: Plane) -> [Size] {
  match plane {
    :top => @top
    :front => @front
    :side => @side
  }
}

fn count_by_slice(shape: Shape, spots: [Spot], plane: Plane) -> List<Size> {
  claim result.size == plane.slice_count(shape)
  claim every index in 0..result.size {
    result[index] == spots.count(spot => spot.along(plane.through) == index)
  }

  var counts = List.filled(plane.slice_count(shape), Size(0))
  for spot in spots { counts[spot.along(plane.through)] += 1 }

  counts
}

// The slice with the most doubtful cells, or none if there's no doubt anywhere. Among equals it's
// the one nearest the middle, where there's most likely to be bone.
pub fn Doubts.worst_slice(self) -> Slice? {
  spec most = if result is some(slice) { @along(slice.plane)[slice.index] } else { 0 }
  claim every plane: Plane {
    every count in @along(plane) { count <= most }
  }

  claim if result is not none { most > 0 }

  var worst: Slice? = none, highest: Size = 0
  for plane in Plane.all {
    index = peak(@along(plane)) else continue
    if @along(plane)[index] > highest {
      (worst, highest) = (Slice { plane, index }, @along(plane)[index])
    }
  }

  worst
}

fn peak(counts: [Size]) -> Size? {
  claim if result is some(index) {
    index < counts.size and every count in counts { count <= counts[index] }
  } else {
    counts.is_empty()
  }

  if counts.is_empty() { return none }
  var best: Size = counts.size / 2
  for index, count in counts {
    is_nearer = (index - counts.size / 2).abs() < (best - counts.size / 2).abs()
    if count > counts[best] or (count == counts[best] and is_nearer) { best = index }
  }

  best
}

// A cell is in doubt if it has no label, or if a rival nearly won it.
pub fn doubtful_spots(shape: Shape, labels: [Label], rivals: [Label]) -> List<Spot> {
  var spots = List<Spot>()
  for cell, label in labels {
    if label == :unlabeled or rivals[cell] != :unlabeled { spots.push(shape.spot_of(cell)) }
  }

  spots
}

// The commonest kind of doubt on a slice.
pub type Dispute = unreached | between(Label, Label)

// `spot` is in the thick of the dispute.
pub data Advice { slice: Slice, doubtful: Size, dispute: Dispute, spot: Spot }

pub fn advise(shape: Shape, doubts: Doubts, labels: [Label], rivals: [Label]) -> Advice? {
  claim result?.slice == doubts.worst_slice()

  slice = try doubts.worst_slice()
  var disputes = Map<Dispute, List<Size>>()
  for cell in slice.cells(shape) {
    if dispute_over(labels[cell], rivals[cell]) is some(dispute) {
      disputes.get_or_insert(dispute, []).push(cell)
    }
  }

  (dispute, cells) = disputes
      .map((dispute, cells) => (dispute, cells))
      .max_by(entry => entry.1.size)
    else panic("the worst slice has a doubtful cell")
  Advice {
    slice,
    doubtful: doubts.along(slice.plane)[slice.index],
    dispute,
    spot: heart_of(shape, cells),
  }
}

fn dispute_over(winner: Label, rival: Label) -> Dispute? {
  if winner == :unlabeled { return :unreached }
  if rival == :unlabeled { return none }
  if Int(winner) > Int(rival) { :between(rival, winner) } else { :between(winner, rival) }
}
