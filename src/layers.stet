// Decides which leash lies on which, so that painting them in order weaves the braid.
import ./braid { Braid, Dog, Overtaking }
import ./course { Course, pairs }

// From row `from` to row `to`, the leashes are painted in this order, so the last is on top.
pub data Band { from: Int, to: Int, stacking: [Dog; 3] }

const stackings: [[Dog; 3]; 6] = [
  [:third, :second, :first],
  [:second, :third, :first],
  [:third, :first, :second],
  [:first, :third, :second],
  [:second, :first, :third],
  [:first, :second, :third],
]

// What one pair needs in one step. It's only a wish, unless they cross there.
data Need { top: Dog, under: Dog, is_crossing: Bool }

fn need_of(event: Overtaking, is_crossing: Bool) -> Need {
  under = if event.top() == event.passer { event.passed } else { event.passer }
  Need { top: event.top(), under, is_crossing }
}

// Leashes have width, and overlap for some way around a crossing. So a pair keeps its stacking on
// both sides of one, and changes it where the two are furthest apart.
fn pair_needs(braid: Braid, course: Course, dog: Dog, other: Dog) -> List<Need> {
  var needs = List<Need>(), latest = Need { top: dog, under: other, is_crossing: false }
  for crossing in braid.crossings {
    event = crossing.event
    if not [dog, other].has(event.passer) or not [dog, other].has(event.passed) { continue }
    var widest = needs.size
    if widest > 0 {
      for row in needs.size..event.row {
        if course.gap(dog, other, row) > course.gap(dog, other, widest) { widest = row }
      }
    }

    needs.grow_to(widest, latest)
    latest = need_of(event, is_crossing: false)
    needs.grow_to(event.row - 1, latest)
    needs.push(need_of(event, is_crossing: true))
  }

  needs.grow_to(course.steps(), latest)
  needs
}

// Three needs can go in a circle. Then the pair that's furthest apart gives way.
fn harm(stacking: [Dog; 3], need: Need, course: Course, step: Int) -> F64 {
  if stacking[2] == need.top or stacking[0] == need.under { return 0.0 }
  if need.is_crossing { return F64.infinity() }
  2.0 - min(course.gap(need.top, need.under, step), course.gap(need.top, need.under, step + 1))
}

pub fn stack_leashes(braid: Braid, course: Course) -> List<Band> {
  all_needs = pairs.map(((dog, other)) => pair_needs(braid, course, dog, other))
  var bands = List<Band>()
  for step in 0..course.steps() {
    stacking = stackings.min_by(
      each_way => all_needs.sum(needs => harm(each_way, needs[step], course, step))
    ) else panic("there are six stackings")
    if edit bands.last() is some(band) and band.stacking == stacking {
      band.to = step + 1
    } else {
      bands.push(Band { from: step, to: step + 1, stacking })
    }
  }

  bands
}
