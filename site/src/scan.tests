import ./report { Report }

fn mean_brightness(scan: Scan, of_bone: Bool) -> Int {
  cells = List
    .filled_by(scan.truth.size, cell => cell)
    .filter(cell => scan.truth[cell].is_bone() == of_bone)
  cells.sum(cell => Int(scan.brightness[cell])) / cells.size
}

test "a block has five bones, of nearly the rock's shade, with cracks and contacts" {
  set_time_limit(120s)
  for specimen in [1, 2, 3, 999] {
    scan = Scan.of(specimen)
    bones = Report.of(shape, scan.truth).bones
    expect bones.all(bone => bone.volume > 150)
    expect bones.any(bone => bone.fragments.size > 1)
    expect bones.any(bone => not bone.contacts.is_empty())
    expect 8 <= mean_brightness(scan, true) - mean_brightness(scan, false) <= 15
  }
}

test "a specimen is the same every time, and differs from the next of its kind" {
  set_time_limit(120s)
  scan = Scan.of(2)
  expect scan == Scan.of(2)
  expect scan.truth != Scan.of(5).truth
}
