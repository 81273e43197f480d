// Finds the crossings that three changing values make.
import big { Integer }

pub type Dog = first | second | third

// One value for each dog. They are exact, and all in the same unit.
pub data Values { first: Integer, second: Integer, third: Integer }

pub fn Values.of(self, dog: Dog) -> read Integer {
  match dog {
    :first => @first
    :second => @second
    :third => @third
  }
}

// The dogs from left to right, which is from the lowest value to the highest.
pub data Order { last: Dog, middle: Dog, leader: Dog }
  where last != middle and middle != leader and last != leader

pub fn Order.dogs(self) -> [Dog; 3] { [@last, @middle, @leader] }

// Leashes cross either in the two rear places or in the two front ones.
pub type Lane = rear | front

// The two dogs in a lane, with the one that's behind first.
pub fn Order.pair(self, lane: Lane) -> (Dog, Dog) {
  match lane {
    :rear => (@last, @middle)
    :front => (@middle, @leader)
  }
}

pub fn Order.swapped(self, lane: Lane) -> Order {
  match lane {
    :rear => Order { last: @middle, middle: @last, leader: @leader }
    :front => Order { last: @last, middle: @leader, leader: @middle }
  }
}

// `row` is the first row in which `passer` is ahead of `passed`.
pub data Overtaking { row: Int, passer: Dog, passed: Dog, is_passer_on_top: Bool }

pub fn Overtaking.top(self) -> Dog {
  if @is_passer_on_top { @passer } else { @passed }
}

pub data Crossing { lane: Lane, event: Overtaking }

// Which way the two leashes turn around each other: 1 or -1.
pub fn Crossing.twist(self) -> Int {
  if @event.is_passer_on_top { 1 } else { -1 }
}

pub data Braid { start: Order, crossings: List<Crossing>, finish: Order }

spec fn value(values: Values, dog: Dog) -> Int {
  match dog {
    :first => values.first.value()
    :second => values.second.value()
    :third => values.third.value()
  }
}

spec fn is_in_order(order: Order, values: Values) -> Bool {
  value(values, order.last) <= value(values, order.middle) <= value(values, order.leader)
}

spec fn change(before: Values, after: Values, dog: Dog) -> Int {
  max(value(after, dog) - value(before, dog), value(before, dog) - value(after, dog))
}

// Whether the passer did get ahead between these rows, and the right dog is on top.
spec fn happened(event: Overtaking, before: Values, after: Values) -> Bool {
  passer_change = change(before, after, event.passer)
  passed_change = change(before, after, event.passed)
  value(before, event.passer) <= value(before, event.passed)
    and value(after, event.passer) > value(after, event.passed)
    and (if passer_change > passed_change { event.is_passer_on_top })
    and (if passer_change < passed_change { not event.is_passer_on_top })
    and (if passer_change == passed_change {
      event.is_passer_on_top == (Int(event.passer) < Int(event.passed))
    })
}

// Whether `dog` was behind `other` in the last row before `row` in which they weren't level.
spec fn was_behind(rows: [Values], row: Int, dog: Dog, other: Dog) -> Bool {
  if not 0 < row <= rows.size { return false }
  lead = value(rows[row - 1], dog) - value(rows[row - 1], other)
  if lead == 0 { was_behind(rows, row - 1, dog, other) } else { lead < 0 }
}

// Whether it's behind in the first row from `row` on in which they aren't level.
spec fn will_be_behind(rows: [Values], row: Int, dog: Dog, other: Dog) -> Bool {
  decreases rows.size - row

  if not 0 <= row < rows.size { return false }
  lead = value(rows[row], dog) - value(rows[row], other)
  if lead == 0 { will_be_behind(rows, row + 1, dog, other) } else { lead < 0 }
}

spec fn overtakes(rows: [Values], row: Int, passer: Dog, passed: Dog) -> Bool {
  0 <= row < rows.size
    and was_behind(rows, row, passer, passed)
    and value(rows[row], passer) > value(rows[row], passed)
}

spec fn times_crossed(crossings: [Crossing], row: Int, passer: Dog, passed: Dog) -> Int {
  crossings.count(crossing => {
    crossing.event.row == row
      and crossing.event.passer == passer
      and crossing.event.passed == passed
  })
}

spec fn stands_behind(order: Order, dog: Dog, other: Dog) -> Bool {
  dog != other and (dog == order.last or other == order.leader)
}

// Where the dogs stand after these crossings. It's none unless each crossing finds its passer just
// behind the dog that it passes, in the lane that it names.
pub spec fn order_after(start: Order, crossings: [Crossing]) -> Order? {
  last = crossings.last() else return start
  order = try order_after(start, crossings[..crossings.size - 1])
  (passer, passed) = (last.event.passer, last.event.passed)
  match last.lane {
    :rear if order.last == passer and order.middle == passed => Order {
      ..order,
      last: passed,
      middle: passer,
    }
    :front if order.middle == passer and order.leader == passed => Order {
      ..order,
      middle: passed,
      leader: passer,
    }
    else => none
  }
}

pub proof fn one_after_another(start: Order, early: [Crossing], late: [Crossing]) {
  claim order_after(start, early + late)
    == if order_after(start, early) is some(order) { order_after(order, late) } else { none }

  if late.size > 0 { one_after_another(start, early, late[..late.size - 1]) }
}

// Whether each crossing's lane is where its two dogs are, all the way from start to finish.
pub spec fn is_unbroken(braid: Braid) -> Bool {
  order_after(braid.start, braid.crossings) == braid.finish
}

// All that it means for a braid to tell the story of these rows.
pub spec fn is_braid_of(braid: Braid, rows: [Values]) -> Bool {
  // Every crossing is real, and has the dog that changed more on top.
  are_real = every crossing in braid.crossings {
    row = crossing.event.row
    0 < row < rows.size and happened(crossing.event, rows[row - 1], rows[row])
  }

  // Each overtaking is exactly one crossing, and nothing else is one.
  are_exact = every row: Int, passer: Dog, passed: Dog {
    times_crossed(braid.crossings, row, passer, passed)
      == if overtakes(rows, row, passer, passed) { 1 } else { 0 }
  }

  rows.size > 0
    and are_real
    and are_exact
    and braid.crossings.map(crossing => crossing.event.row).is_sorted()
    and is_in_order(braid.start, rows[0])
    and is_in_order(braid.finish, rows[rows.size - 1])
    and is_unbroken(braid)
}

fn is_ahead(values: Values, dog: Dog, other: Dog) -> Bool {
  claim result == (value(values, dog) > value(values, other))

  values.of(dog).compare(values.of(other)) > 0
}

// If both changed by the same amount, the dog that was chosen first is on top.
fn passes_over(before: Values, after: Values, dog: Dog, other: Dog) -> Bool {
  claim if change(before, after, dog) > change(before, after, other) { result }
  claim if change(before, after, dog) < change(before, after, other) { not result }
  claim if change(before, after, dog) == change(before, after, other) {
    result == (Int(dog) < Int(other))
  }

  own_change = after.of(dog).sub(before.of(dog)).abs()
  other_change = after.of(other).sub(before.of(other)).abs()
  comparison = own_change.compare(other_change)
  comparison > 0 or (comparison == 0 and Int(dog) < Int(other))
}

// Swapping in these lanes, wherever a pair is out of order, sorts any three dogs.
const sorting_lanes: [Lane; 3] = [:rear, :front, :rear]

// Dogs that start level stand as they will when they first part, so that parting isn't a crossing.
fn starts_ahead(rows: [Values], dog: Dog, other: Dog) -> Bool {
  claim result == will_be_behind(rows, 0, other, dog)

  for values in rows {
    if is_ahead(values, dog, other) { return true }
    if is_ahead(values, other, dog) { return false }
  }

  false
}

// The dogs can be ranked by how they will part, with no circle among them.
proof fn partings_agree(rows: [Values], row: Int, one: Dog, two: Dog, three: Dog) {
  decreases rows.size - row
  claim not (will_be_behind(rows, row, one, two) and will_be_behind(rows, row, two, one))
  claim if will_be_behind(rows, row, one, three) {
    will_be_behind(rows, row, one, two) or will_be_behind(rows, row, two, three)
  }

  if 0 <= row < rows.size { partings_agree(rows, row + 1, one, two, three) }
}

fn starting_order(rows: [Values]) -> Order {
  require rows.size > 0
  claim is_in_order(result, rows[0])
  claim every dog: Dog, other: Dog {
    if will_be_behind(rows, 0, dog, other) { stands_behind(result, dog, other) }
  }

  prove every one: Dog, two: Dog, three: Dog {
    not (will_be_behind(rows, 0, one, two) and will_be_behind(rows, 0, two, one))
      and if will_be_behind(rows, 0, one, three) {
        will_be_behind(rows, 0, one, two) or will_be_behind(rows, 0, two, three)
      }
  } by {
    partings_agree(rows, 0, one, two, three)
  }

  var order = Order { last: :first, middle: :second, leader: :third }
  for lane in sorting_lanes {
    (behind, ahead) = order.pair(lane)
    if starts_ahead(rows, behind, ahead) { order = order.swapped(lane) }
  }

  order
}

// The braid between two rows. Dogs that are level keep their places.
fn weave_step(start: Order, before: Values, after: Values, row: Int) -> Braid {
  proved require is_in_order(start, before)
  claim is_in_order(result.finish, after)
  claim order_after(start, result.crossings) == result.finish
  claim every crossing in result.crossings {
    crossing.event.row == row and happened(crossing.event, before, after)
  }

  claim every at: Int, passer: Dog, passed: Dog {
    passes = stands_behind(start, passer, passed) and value(after, passer) > value(after, passed)
    times_crossed(result.crossings, at, passer, passed) == if at == row and passes { 1 } else { 0 }
  }

  claim every dog: Dog, other: Dog {
    if value(after, dog) == value(after, other) {
      stands_behind(result.finish, dog, other) == stands_behind(start, dog, other)
    }
  }

  var order = start, crossings = List<Crossing>()
  for lane in sorting_lanes {
    (passer, passed) = order.pair(lane)
    if is_ahead(after, passer, passed) {
      is_passer_on_top = passes_over(before, after, passer, passed)
      crossings.push(Crossing { lane, event: Overtaking { row, passer, passed, is_passer_on_top } })
      order = order.swapped(lane)
    }
  }

  Braid { start, crossings, finish: order }
}

pub fn weave(rows: [Values]) -> Braid {
  require rows.size > 0
  claim is_braid_of(result, rows)

  start = starting_order(rows)
  var order = start, crossings = List<Crossing>()
  for row in 1..rows.size {
    invariant order_after(start, crossings) == order

    // Each pair stands as it last did when it wasn't level, or else as it will when it first parts.
    invariant every dog: Dog, other: Dog {
      if was_behind(rows, row, dog, other)
          or (not was_behind(rows, row, other, dog) and will_be_behind(rows, row, dog, other)) {
        stands_behind(order, dog, other)
      }
    }

    invariant every at: Int, passer: Dog, passed: Dog {
      times_crossed(crossings, at, passer, passed)
        == if at < row and overtakes(rows, at, passer, passed) { 1 } else { 0 }
    }

    invariant every crossing in crossings { crossing.event.row < row }
    invariant crossings.map(crossing => crossing.event.row).is_sorted()

    step = weave_step(order, rows[row - 1], rows[row], row)
    proof one_after_another(start, crossings, step.crossings)
    crossings.extend(step.crossings)
    order = step.finish
  }

  Braid { start, crossings, finish: order }
}
