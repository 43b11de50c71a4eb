import ./sketches { dab }
import ./versions { Version }

const quiet = Merge { base: Version {}, carried: [] }

expect of_losses(quiet, 7) == [] and of_obstacles(quiet, 7, true) is none

test "each loss has its own notice: locks, then the lesson, then removals" {
  merge = Merge {
    ..quiet,
    dropped_locks: [:unlock(:bone_1), :lock(:bone_3)],
    is_lesson_dropped: true,
    dropped_removals: [dab(:rock, 0)],
  }

  expect of_losses(merge, 7) == [
    "Another tab changed specimen 7 first, so your unlock of Bone 1 was dropped.",
    "Another tab changed specimen 7 first, so your lock of Bone 3 was dropped.",
    "Another tab changed specimen 7 first, so the tutor's lesson was dropped.",
    "Another tab changed specimen 7 first, so your removal of the Rock stroke on Top slice 1 was dropped.",
  ]
}

test "an obstacle that stopped several strokes is named once" {
  merge = Merge {
    ..quiet,
    obstacles: [:locked_cells([:bone_2]), :locked_brush(:bone_1), :locked_cells([:bone_2])],
  }

  expect of_obstacles(merge, 7, false)
    == "On specimen 7, Bone 2 is locked, so those cells were skipped. Bone 1 is locked, so its brush paints nothing."
}
