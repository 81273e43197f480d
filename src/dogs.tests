import big { Integer }
import ./examples { rows_of, sheet_of }
import ./scale { Scale }
import ./sheet { Sheet }

fn walk_to(finish: (Int, Int, Int)) -> Walk { Walk(sheet_of(rows_of([(1, 2, 3), finish]))) }

test "the dogs stand in their finishing order, with their last values" {
  walk = walk_to((70, 90, 50))
  var rng = random.new(0)
  picture = draw_dogs(walk, Lancet(walk, 1800.0, Scale(walk.sheet)), edit rng).into_text()
  places = ["Water", "50", "Gas", "70", "Power", "90"].map(
    word => picture.find_bytes(">{word}<") else panic("{word} is missing")
  )
  expect places.is_sorted()
}

test "only an outright winner is crowned" {
  expect Dog.all.filter(dog => is_outright_winner(walk_to((7, 9, 5)), dog)) == [Dog.second]
  expect not Dog.all.any(dog => is_outright_winner(walk_to((9, 9, 5)), dog))
}

test "a fraction is written with halves away from zero, but the crown goes by its exact value" {
  walk = Walk(Sheet { ..walk_to((-25, 25, 26)).sheet, divisor: Integer.from_int(10) })
  for dog, written in ["−3", "3", "3"] {
    expect nameplate(walk, Dog.all[dog]).into_text().contains(">{written}<")
  }

  expect is_outright_winner(walk, :third)
}
