fn since(date: calendar.Limit) -> Choice { Choice { span: calendar.span_of(date, none) } }

fn by_month(measure: gather.Measure, choice: Choice = Choice {}) -> Choice {
  Choice { ..choice, gathering: Gathering { period: :month, measure } }
}

test "the whole file is read, checked and ordered before it's cut" {
  // Inside the span, the point would be the mark, x a column of numbers, and the order unknown.
  text =
    "Date;x;a;b;c\n2025;1;1.200;0;0\n2025;1;1.300;0;0\n2024;?;1,5;0;0\n2023;?;1;0;0\n2022;?;1;0;0"
  expect reading(text, since("2025")) == "a b c | 2025: 1,300 0 0 | 2025: 1,200 0 0"
  expect reading("{text}\n2021;?;1;0;2O", since("2025")) == "line 7: \"2O\" under c isn't a number"
  expect reading("{text}\nlong ago;?;1;0;0", since("2025")) == "line 7: \"long ago\" {date_advice}"
  expect read_sheet("a,b,c\n1,2,3\n4,5,6", since("2025")) fails :no_dates
}

test "only a mean is rounded, to two more decimals than any chosen cell in the file has" {
  text = "Date,a,b,c,d\n2025-01,1,2,3,0.125\n2025-02,1,-1,2,0\n2025-02,0,-1,0,0\n2025-02,0,0,,0"
  expect reading(text, by_month(:mean)) == "a b c | 2025-01: 1 2 3 | 2025-02: 0.33 −0.67 1"
  expect reading("{text}\n2024-12,,0.50,,0", by_month(:mean, since("2025")))
    == "a b c | 2025-01: 1 2 3 | 2025-02: 0.3333 −0.6667 1"
  expect reading("{text}\n2025-02,1e-9,,,0", by_month(:sum))
    == "a b c | 2025-01: 1 2 3 | 2025-02: 1.000000001 −2 2"
}

test "of rows with one date, the last is the one that would be walked last" {
  (early, late) = ("2025-01,0,0,0\n2025-01,1,1,1", "2025-02,2,2,2\n2025-02,3,,3")
  expect reading("Date,a,b,c\n{early}\n{late}", by_month(:last))
    == "a b c | 2025-01: 1 1 1 | 2025-02: 3 2 3"
  expect reading("Date,a,b,c\n{late}\n{early}\n2026,,,", by_month(:last))
    == "a b c | 2025-01: 0 0 0 | 2025-02: 2 2 2"
  expect reading("Date,a,b,c\n{early}\n{late}", by_month(:last, Choice { is_newest_first: true }))
    == "a b c | 2025-01: 0 0 0 | 2025-02: 2 2 2"
}

test "periods stay whole and in calendar order where offsets interleave their rows" {
  text = "Date,a,b,c\n2025-02-01T00:00+09:00,1,1,1\n2025-01-31T20:00Z,2,2,2\n2025-02-01T09:00Z,4,4,4\n2025-01-31T23:00-11:00,8,8,8"
  expect reading(text, by_month(:sum)) == "a b c | 2025-01: 10 10 10 | 2025-02: 5 5 5"
}

test "a date only has to fit in a period if it's in the span, and has a value" {
  text = "Date,a,b,c\n2024,1,2,3\n2025,,,\n2025-01,1,2,3\n2025-02,4,5,6"
  expect reading(text, by_month(:mean, since("2025"))) == "a b c | 2025-01: 1 2 3 | 2025-02: 4 5 6"
  expect read_sheet(text, by_month(:mean)) fails :outlasts_period(2, _, _)
}
