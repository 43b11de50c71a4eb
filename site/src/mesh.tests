const shape = Shape { width: 4, depth: 2, height: 2 }

test "two bones each get a closed surface that faces outward, and rock gets none" {
  labels = List.filled_by(16, cell => match cell % 4 {
    0 | 1 => Label.bone_1
    2 => Label.bone_2
    else => Label.rock
  })

  mesh = Mesh.of(shape, labels)
  expect mesh.faces.size == 24 + 16 and mesh.vertices.size == 26 + 18
  for vertex in mesh.vertices {
    middle = Vector(if vertex.bone == :bone_1 { -1.0 } else { 0.5 }, 0.0, 0.0)
    expect vertex.normal.dot(vertex.at.minus(middle)) > 0.0
    expect labels[shape.cell_at(vertex.spot)] == vertex.bone
  }
}
