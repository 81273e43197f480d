import random
import ./braid { Order, Overtaking }

// a and b cross in the rear and front lanes with the passer on top. A and B undo them. The nth
// letter happens in row n.
fn braid_of(word: Str) -> Braid {
  start = Order { last: :first, middle: :second, leader: :third }
  var order = start, crossings = List<Crossing>()
  for at, letter in word.bytes {
    lane: braid.Lane = if letter is 'a' | 'A' { :rear } else { :front }
    (passer, passed) = order.pair(lane)
    event = Overtaking { row: at + 1, passer, passed, is_passer_on_top: letter is 'a' | 'b' }
    crossings.push(Crossing { lane, event })
    order = order.swapped(lane)
  }

  Braid { start, crossings, finish: order }
}

fn word_of(tight: Braid) -> Text {
  tight.crossings
    .map(
      c => (if c.lane == :rear { ["A", "a"] } else { ["B", "b"] })[if c.twist() > 0 {
        1
      } else {
        0
      }]
    )
    .join("")
}

fn tightened(word: Str) -> Text { word_of(pull_tight(braid_of(word))) }
fn rows_kept(word: Str) -> List<Int> { pull_tight(braid_of(word)).crossings.map(c => c.event.row) }

test "crossings that undo each other slip away, even around others that do" {
  expect tightened("aA") == ""
  expect tightened("abBA") == ""
  expect rows_kept("aabBAb") == [1, 6]
}

test "a twist and a plait stay" {
  expect tightened("aaa") == "aaa"
  expect tightened("aBaBaB") == "aBaBaB"
  expect tightened("abA") == "abA"
}

test "a leash that only lies across the others is lifted off" {
  expect tightened("abaBAB") == ""
  expect tightened("abbbAB") == "Baaa"
  expect rows_kept("abAB") == [3, 2]
}

test "two sweeps slide toward each other" { expect tightened("abAbAB") == "BBaa" }

test "a half turn travels to the crossing that undoes it" {
  expect tightened("abaabbaaB").size == 7
  expect tightened("Baabbaaba").size == 7
}

// BaBa has the same tangle, but in it the second and third dogs cross, and here they never did.
expect tightened("abbAAB") == "abbAAB"

// Artin's test for equal braids, which shares nothing with the matrix in the claims: how the braid
// drags a loop around each strand.
fn dragged_loops(word: Str) -> List<List<Int>> {
  var loops: List<List<Int>> = [[1], [2], [3]]
  for letter in word.bytes {
    at = if letter is 'a' | 'A' { 0 } else { 1 }
    (left, right) = (copy loops[at], copy loops[at + 1])
    if letter is 'a' | 'b' {
      loops[at] = joined([left, right, backward(left)])
      loops[at + 1] = left
    } else {
      loops[at + 1] = joined([backward(right), left, right])
      loops[at] = right
    }
  }

  loops
}

fn backward(path: [Int]) -> List<Int> { path.reversed().map(step => -step) }

fn joined(paths: [List<Int>]) -> List<Int> {
  var whole = List<Int>()
  for path in paths {
    for step in path {
      if whole.last() == -step { _ = whole.pop() } else { whole.push(step) }
    }
  }

  whole
}

const slides = [
  ("aba", "bab"),
  ("ABA", "BAB"),
  ("abA", "Bab"),
  ("baB", "Aba"),
  ("aBA", "BAb"),
  ("bAB", "ABa"),
]

// Tries every way of sliding, to see whether any brings two crossings together that undo each
// other.
fn has_slack(word: Str) -> Bool {
  var seen = Set<Text>(), waiting: List<Text> = [word]
  while waiting.pop() is some(next) {
    if ["aA", "Aa", "bB", "Bb"].any(pair => next.contains(pair)) { return true }
    for at in 0..next.size - 2 {
      for (one, other) in slides {
        part = next[at..at + 3]
        if part != one and part != other { continue }
        slid = "{next[..at]}{if part == one { other } else { one }}{next[at + 3..]}"
        if not seen.has(slid) {
          seen.add(slid)
          waiting.push(slid)
        }
      }
    }
  }

  false
}

fn check_pulling(word: Str) {
  tight = pull_tight(braid_of(word))
  tight_word = word_of(tight)
  loops = dragged_loops(word)
  expect dragged_loops(tight_word) == loops
  expect not has_slack(tight_word)
  if loops == dragged_loops("") { expect tight_word == "" }

  var order = tight.start
  for crossing in tight.crossings {
    expect order.pair(crossing.lane) == (crossing.event.passer, crossing.event.passed)
    order = order.swapped(crossing.lane)
  }

  expect order == tight.finish
}

test "every braid of eight crossings keeps its tangle and its dogs, and loses all its slack" {
  set_time_limit(120s)
  for number in 0..1 << 16 {
    check_pulling(List.filled_by(8, i => ["a", "b", "A", "B"][(number >> (2 * i)) & 3]).join(""))
  }
}

test "random braids of 9 to 18 crossings keep their tangle and their dogs, and lose all their slack" {
  set_time_limit(120s)
  var rng = random.new(1)
  for _ in 0..6000 {
    letters = ["abAB", "aaabbbAB", "abAAABBB"][rng.below(3)]
    var word = ""
    for _ in 0..rng.between(9, 18) { word.push(letters[rng.below(letters.size)]) }
    check_pulling(word)
  }
}
