test "the first three columns of numbers are used, apart from times and row numbers" {
  expect reading(",Year,month,a,note,b,c,d\n0,2020,1,1,x,2.5,3e2,4\n1,2021,1,5,y,6,7,8\n")
    == "a b c | 2020: 1 2.5 300 | 2021: 5 6 7"
  expect reading("when,a,b,c\nMon,1,2,3\nTue,4,5,6") == "a b c | Mon: 1 2 3 | Tue: 4 5 6"
  expect reading("a,b,c\n1,2,3\n4,5,6") == "a b c | row 1: 1 2 3 | row 2: 4 5 6"
}

test "columns are chosen by name, in any case" {
  choice = Choice { columns: ["D", "a", "b"], date: "c" }
  expect reading("a, b, c, d\n1, 2, 3, 4\n5, 6, 7, 8", choice) == "d a b | 3: 4 1 2 | 7: 8 5 6"
}
