// What she's told of a merge with another tab's work.
import ./merging { Merge }
import ./scan { Specimen }

// A notice for each thing of hers that was dropped.
pub fn of_losses(merge: Merge, specimen: Specimen) -> List<Text> {
  var losses = merge.dropped_locks.map(change => match change {
    :lock(bone) => "your lock of {bone.title}"
    :unlock(bone) => "your unlock of {bone.title}"
  })

  if merge.is_lesson_dropped { losses.push("the tutor's lesson") }
  match merge.dropped_removals {
    [] => {}
    [stroke] => losses.push("your removal of the {stroke.title()}")
    else => losses.push("your removal of {merge.dropped_removals.size} strokes")
  }

  losses.map(loss => "Another tab changed specimen {specimen} first, so {loss} was dropped.")
}

// All that locks did to her strokes is said in one notice, since only the newest brief one shows.
pub fn of_obstacles(merge: Merge, specimen: Specimen, is_open: Bool) -> Text? {
  if merge.obstacles.is_empty() { return none }
  notice = Set.of(merge.obstacles.map(obstacle => obstacle.notice())).keys().join(" ")
  if is_open { notice } else { "On specimen {specimen}, {notice}" }
}
