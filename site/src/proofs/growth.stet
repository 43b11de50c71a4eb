// What follows from the claims in growth.stet, in the words of the spec.
part of growth

// A chain of touching cells, all with one label, that ends on a cell painted with that label.
spec fn is_trail(growth: Growth, trail: [Size], label: Label) -> Bool {
  trail.size > 0
    and (every step in trail { step < growth.labels.size and growth.labels[step] == label })
    and (every i in 1..trail.size { touches(growth.shape, trail[i - 1], trail[i]) })
    and growth.painted[trail[trail.size - 1]] == label
}

spec fn trail_from(growth: Growth, cell: Size) -> [Size] {
  require cell < growth.labels.size and growth.labels[cell] != :unlabeled
  decreases growth.arrivals[cell]

  if growth.painted[cell] != :unlabeled { return [cell] }
  [cell] + trail_from(growth, growth.sources[cell])
}

// Every grown region connects to a stroke of the same label.
pub proof fn connects_to_a_stroke(growth: Growth, cell: Size) {
  require cell < growth.labels.size and growth.labels[cell] != :unlabeled
  claim is_trail(growth, trail_from(growth, cell), growth.labels[cell])
  claim trail_from(growth, cell)[0] == cell
  decreases growth.arrivals[cell]

  if growth.painted[cell] == :unlabeled { connects_to_a_stroke(growth, growth.sources[cell]) }
}

// The rest of this file only serves the proofs in growth.stet.

spec fn has_sizes(
  shape: Shape,
  painted: [Label],
  labels: [Label],
  arrivals: [Size],
  sources: [Size],
) -> Bool {
  painted.size == shape.cell_count()
    and labels.size == painted.size
    and arrivals.size == painted.size
    and sources.size == painted.size
}

// Each labeled cell has had its turn or is waiting for it, and no other cell has or is.
spec fn Race.is_tracked_by(self, frontier: Frontier) -> Bool {
  every cell: Size {
    (cell < @labels.size and @labels[cell] != :unlabeled)
      == ((cell < @labels.size and @is_settled[cell]) or frontier.has(cell))
  }
}

// Spreading settles nothing, and takes no cell's label away.
spec fn Race.follows(self, earlier: Race) -> Bool {
  @shape == earlier.shape
    and @painted == earlier.painted
    and @is_settled == earlier.is_settled
    and every cell in 0..@labels.size {
      if earlier.labels[cell] != :unlabeled { @labels[cell] != :unlabeled }
    }
}

// Every cell that touches this one has a label.
spec fn is_surrounded(shape: Shape, labels: [Label], cell: Size) -> Bool {
  every other in 0..labels.size {
    if touches(shape, cell, other) { labels[other] != :unlabeled }
  }
}

// The cells beside this one have labels, in the first `count` directions.
spec fn has_labeled_sides(shape: Shape, labels: [Label], cell: Size, count: Int) -> Bool {
  every at in 0..count {
    if shape.beside(shape.spot_of(cell), Direction.all[at]) is some(other) {
      labels[other] != :unlabeled
    }
  }
}

proof fn six_sides_surround(shape: Shape, labels: [Label], cell: Size) {
  require labels.size == shape.cell_count()
  claim if has_labeled_sides(shape, labels, cell, 6) { is_surrounded(shape, labels, cell) }

  if not has_labeled_sides(shape, labels, cell, 6) { return }
  prove every other in 0..labels.size {
    if touches(shape, cell, other) { labels[other] != :unlabeled }
  } by {
    block.touching_is_beside(shape, cell, other)
  }
}

// If no labeled cell touches an unlabeled one, then one labeled cell means that they all are.
proof fn all_or_nothing(shape: Shape, labels: [Label]) {
  require labels.size == shape.cell_count()
  claim if has_no_loose_ends(shape, labels) and labels.any(label => label != :unlabeled) {
    not labels.has(:unlabeled)
  }

  if not has_no_loose_ends(shape, labels) { return }
  start = labels.find_where(label => label != :unlabeled) else return
  prove every cell in 0..labels.size { labels[cell] != :unlabeled } by {
    walk(shape, labels, shape.spot_of(start), shape.spot_of(cell))
  }
}

spec fn has_no_loose_ends(shape: Shape, labels: [Label]) -> Bool {
  every cell in 0..labels.size {
    if labels[cell] != :unlabeled { is_surrounded(shape, labels, cell) }
  }
}

// Steps from a labeled spot toward another, one neighbor at a time.
proof fn walk(shape: Shape, labels: [Label], from: Spot, to: Spot) {
  require labels.size == shape.cell_count() and shape.contains(from) and shape.contains(to)
  require has_no_loose_ends(shape, labels)
  require labels[shape.cell_at(from)] != :unlabeled
  claim labels[shape.cell_at(to)] != :unlabeled
  decreases (from.x - to.x).abs() + (from.y - to.y).abs() + (from.z - to.z).abs()

  if from == to { return }
  axis: Axis = if from.x != to.x { :x } else if from.y != to.y { :y } else { :z }
  next =
    from.moved_to(axis, from.along(axis) + if from.along(axis) < to.along(axis) { 1 } else { -1 })
  walk(shape, labels, next, to)
}
