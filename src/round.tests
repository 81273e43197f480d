import ./number { read_number }

fn around(text: Str, divisor: Int = 1) -> Text {
  number = read_number(text, :point) else panic("not a number: {text}")
  (below, above) = ranks_around(number, Integer.from_int(divisor))
  "{round_number(below).label()} {round_number(above).label()}"
}

test "a number lies between its nearest round ones" {
  expect around("24") == "20 50"
  expect around("1,210") == "1,000 2,000"
  expect around("7") == "5 10"
  expect around("0.004") == "0.002 0.005"
  expect around("3e-324") == "2e-324 5e-324"
  expect around("9".repeat(400)) == "5e399 1e400"
}

test "a round number is its own nearest, however it's written" {
  expect around(each("50", "50.000", "5e1", "0.05e3")) == "50 50"
  expect around("0.001") == "0.001 0.001"
}

test "a number that a float would take for a round one isn't" {
  expect around("1000.00000000000000000001") == "1,000 2,000"
  expect around("999.99999999999999999999") == "500 1,000"
}

test "a fraction isn't rounded first" {
  expect around("1", divisor: 300) == "0.002 0.005"
  expect around("600", divisor: 3) == "200 200"
  expect around("601", divisor: 3) == "200 500"
  expect around("599", divisor: 3) == "100 200"
}
