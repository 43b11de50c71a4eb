// The surface of the labeled bones. It starts as the cells' exposed faces, and is then relaxed so
// that it looks like bone and not like bricks.
import ./block { Direction, Shape, Spot }
import ./labels { Label }
import ./vector { Vector }

const relaxing_passes = 5

// `at` is measured from the middle of the block, and `spot` is a cell that has this corner.
pub data Vertex { at: Vector, normal: Vector = Vector {}, bone: Label, spot: Spot }

// Four vertices, in an order whose cross product points out of the bone.
pub data Face { corners: [Size; 4] }

pub data Mesh { vertices: List<Vertex> = [], faces: List<Face> = [] }

pub fn Mesh.of(shape: Shape, labels: [Label]) -> Mesh {
  var mesh = exposed_faces(shape, labels)
  for _ in 0..relaxing_passes { mesh.relax() }
  mesh.find_normals()
  mesh
}

// The corners of a cell's face, as offsets from the cell's own first corner.
table corners_of(direction: Direction) -> [(Int, Int, Int); 4] {
  :left  => [(0, 0, 0), (0, 0, 1), (0, 1, 1), (0, 1, 0)]
  :right => [(1, 0, 0), (1, 1, 0), (1, 1, 1), (1, 0, 1)]
  :back  => [(0, 0, 0), (1, 0, 0), (1, 0, 1), (0, 0, 1)]
  :front => [(0, 1, 0), (0, 1, 1), (1, 1, 1), (1, 1, 0)]
  :up    => [(0, 0, 0), (0, 1, 0), (1, 1, 0), (1, 0, 0)]
  :down  => [(0, 0, 1), (1, 0, 1), (1, 1, 1), (0, 1, 1)]
}

// Faces of the same bone share their vertices, and faces of different bones don't.
fn exposed_faces(shape: Shape, labels: [Label]) -> Mesh {
  var mesh = Mesh {}, known = Map<(Spot, Label), Size>()
  for cell, bone in labels {
    if not bone.is_bone() { continue }
    spot = shape.spot_of(cell)
    for direction in Direction.all {
      if shape.beside(spot, direction) is some(next) and labels[next] == bone { continue }
      var corners = [Size(0); 4]
      for i, (x, y, z) in corners_of(direction) {
        corner = Spot { x: spot.x + x, y: spot.y + y, z: spot.z + z }
        corners[i] = known.get_or_insert((corner, bone), mesh.vertices.size)
        if corners[i] == mesh.vertices.size {
          mesh.vertices.push(Vertex { at: from_middle(shape, corner), bone, spot })
        }
      }

      mesh.faces.push(Face { corners })
    }
  }

  mesh
}

// Where a cell's first corner is.
pub fn from_middle(shape: Shape, corner: Spot) -> Vector {
  Vector.of(corner).minus(Vector.of(shape.middle()))
}

// Moves each vertex toward its neighbors.
fn Mesh.relax(edit self) {
  var pulls = List.filled(@vertices.size, Vector {}), counts = List.filled(@vertices.size, 0.0)
  for face in @faces {
    for i, corner in face.corners {
      pulls[corner] =
        pulls[corner].plus(@vertices[face.corners[(i + 1) % 4]].at.minus(@vertices[corner].at))
      counts[corner] += 1.0
    }
  }

  for i, pull in pulls {
    @vertices[i].at = @vertices[i].at.plus(pull.times(0.7 / counts[i]))
  }
}

fn Mesh.find_normals(edit self) {
  var sums = List.filled(@vertices.size, Vector {})
  for face in @faces {
    [a, b, c, d] = face.corners
    normal = @vertices[c].at.minus(@vertices[a].at).cross(@vertices[d].at.minus(@vertices[b].at))
    for corner in face.corners { sums[corner] = sums[corner].plus(normal) }
  }

  for i, sum in sums { @vertices[i].normal = sum.unit() }
}
