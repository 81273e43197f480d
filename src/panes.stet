// Cuts the gaps between the leashes into panes.
import ./braid { Braid, Crossing, Dog, Lane }
import ./course { Course }
import ./tangle { slide }

// A span of time in which the same two leashes bound a pane.
pub data Reach { from: F64, to: F64, left: Dog, right: Dog }

// A pane lasts from one crossing in its lane to the next. Its owner is the dog that leads all that
// time, or in the rear lane the one that comes last.
pub data Pane { lane: Lane, owner: Dog, reaches: List<Reach> }

fn time_of(course: Course, crossing: Crossing) -> F64 {
  course.meeting_time(crossing.event.passer, crossing.event.passed, crossing.event.row - 1)
}

// When all three dogs change places in one step, the curves decide which pair meets first.
fn as_drawn(braid: Braid, course: Course) -> List<Crossing> {
  var crossings = copy braid.crossings
  for at in 0..crossings.size - 2 {
    if crossings[at].event.row == crossings[at + 2].event.row
        and time_of(course, crossings[at]) > time_of(course, crossings[at + 2]) {
      slide(edit crossings, at)
    }
  }

  crossings
}

pub fn cut_panes(braid: Braid, course: Course) -> List<Pane> {
  crossings = as_drawn(braid, course)
  times = crossings.map(crossing => time_of(course, crossing)) + [F64(course.steps())]
  var panes = List<Pane>()
  for lane in Lane.all {
    var order = braid.start, from = 0.0, reaches = List<Reach>()
    for at, to in times {
      (left, right) = order.pair(lane)
      if to > from {
        reaches.push(Reach { from, to, left, right })
        from = to
      }

      next = crossings.get(at)
      if (next?.lane else lane) == lane and not reaches.is_empty() {
        owner = if lane == :front { right } else { left }
        panes.push(Pane { lane, owner, reaches: replace(edit reaches, []) })
      }

      if next is some(crossing) { order = order.swapped(crossing.lane) }
    }
  }

  panes
}
