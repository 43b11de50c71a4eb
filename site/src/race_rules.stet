// What the race should come to, as README.md gives it. These definitions are for claims alone. They
// share nothing with the code that runs the race, so that one slip can't change both.
import ./block { Shape, touches }
import ./labels { Label }
import ./locks { Locks }

pub spec data Course { shape: Shape, shades: [u8], painted: [Label], locks: Locks }

pub spec fn Course.is_whole(self) -> Bool {
  @painted.size == @shape.cell_count()
    and @shades.size == @painted.size
    and @locks.agree_with(@painted)
}

pub spec fn step_time(from: u8, to: u8) -> Int {
  opaque

  claim 1 <= result <= 2000

  min(1 + 20 * (Int(from) - Int(to)) * (Int(from) - Int(to)), 2000)
}

// Whether a label could be at a cell by some time, along any route from its own paint that crosses
// no other, and no locked cell. A locked bone is in its own cells from the start, and goes nowhere.
pub spec fn can_reach(course: Course, label: Label, cell: Size, time: Int) -> Bool {
  require course.is_whole() and cell < course.painted.size
  decreases max(time + 1, 0)

  if time < 0 or label == :unlabeled { return false }
  if course.locks.stop(label, cell) { return course.locks.cells[cell] == label }
  if course.painted[cell] != :unlabeled { return course.painted[cell] == label }
  any from in 0..course.painted.size {
    touches(course.shape, from, cell)
      and can_reach(course, label, from, time - step_time(course.shades[from], course.shades[cell]))
  }
}

pub spec fn allows(reach: Size?, time: Int) -> Bool {
  if reach is some(limit) { time <= limit }
}

// The earlier label wins. A dead heat goes to rock, and then to the lowest-numbered bone.
pub spec fn beats(label: Label, time: Int, other: Label, other_time: Int) -> Bool {
  time < other_time or (time == other_time and Int(label) < Int(other))
}

// The race goes by the labels' numbers too, so this keeps a new order from changing both unnoticed.
claim beats(:rock, 0, :bone_1, 0)
  and beats(:bone_1, 0, :bone_2, 0)
  and beats(:bone_2, 0, :bone_3, 0)
  and beats(:bone_3, 0, :bone_4, 0)
  and beats(:bone_4, 0, :bone_5, 0)

// Each cell's label could be there at the time that's recorded, and that's within the reach.
pub spec fn are_earned(course: Course, reach: Size?, labels: [Label], arrivals: [Size]) -> Bool {
  require course.is_whole() and labels.size == course.painted.size and arrivals.size == labels.size

  every cell in 0..labels.size {
    if labels[cell] != :unlabeled {
      can_reach(course, labels[cell], cell, arrivals[cell]) and allows(reach, arrivals[cell])
    }
  }
}

// A cell that any label could get to within the reach has a label, which no route beats.
pub spec fn are_unbeaten(course: Course, reach: Size?, labels: [Label], arrivals: [Size]) -> Bool {
  require course.is_whole() and labels.size == course.painted.size and arrivals.size == labels.size

  every cell in 0..labels.size {
    every label: Label {
      every time: Int {
        if can_reach(course, label, cell, time) and allows(reach, time) {
          labels[cell] != :unlabeled and not beats(label, time, labels[cell], arrivals[cell])
        }
      }
    }
  }
}

// A cell has a rival just when it has a winner, and another label could be there in 1.5 times the
// winner's time. The rival is the quickest of those.
pub spec fn are_near_ties(
  course: Course,
  labels: [Label],
  arrivals: [Size],
  rivals: [Label],
) -> Bool {
  require course.is_whole() and labels.size == course.painted.size and arrivals.size == labels.size

  rivals.size == labels.size and every cell in 0..labels.size {
    if labels[cell] == :unlabeled {
      rivals[cell] == :unlabeled
    } else {
      is_rival(course, cell, labels[cell], arrivals[cell] * 3 / 2, rivals[cell])
    }
  }
}

pub spec fn is_rival(
  course: Course,
  cell: Size,
  winner: Label,
  deadline: Int,
  rival: Label,
) -> Bool {
  require course.is_whole() and cell < course.painted.size

  rival != winner
    and (rival == :unlabeled or can_reach(course, rival, cell, deadline))
    and every other: Label {
      every time: Int {
        if other != winner and time <= deadline and can_reach(course, other, cell, time) {
          can_reach(course, rival, cell, time)
        }
      }
    }
}

pub proof fn can_wait(course: Course, label: Label, cell: Size, time: Int, later: Int) {
  require course.is_whole() and cell < course.painted.size
  require can_reach(course, label, cell, time) and time <= later
  claim can_reach(course, label, cell, later)
  decreases time

  if course.painted[cell] != :unlabeled or course.locks.stop(label, cell) { return }
  prove every from in 0..course.painted.size {
    if touches(course.shape, from, cell)
        and can_reach(
          course,
          label,
          from,
          time - step_time(course.shades[from], course.shades[cell]),
        ) {
      can_reach(course, label, cell, later)
    }
  } by {
    spec step = step_time(course.shades[from], course.shades[cell])
    can_wait(course, label, from, time - step, later - step)
  }
}
