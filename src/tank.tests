fn hour(number: Int) -> Moment { Moment.epoch() + 1h * number }

fn moved(at_hour: Int, flow: Flow, liters: Size) -> Movement {
  Movement { at: hour(at_hour), flow, liters }
}

test "a balance accounts for every liter" {
  day = [moved(8, :loaded, 2_000), moved(9, :poured, 1_200), moved(10, :dumped, 300)]
  expect balance(day) == Balance { loaded: 2_000, poured: 1_200, dumped: 300, aboard: 500 }
}

test "a tank can be emptied, but not by a liter more" {
  expect overdraft([]) is none
  expect overdraft([moved(8, :loaded, 500), moved(9, :poured, 500)]) is none
  expect overdraft([moved(8, :loaded, 500), moved(9, :dumped, 501)])
    == Overdraft { at: hour(9), liters: 1 }
}

test "a fill covers a run at the same time, but not an earlier one" {
  expect overdraft([moved(8, :poured, 300), moved(8, :loaded, 500)]) is none
  expect overdraft([moved(9, :loaded, 500), moved(8, :poured, 300)])
    == Overdraft { at: hour(8), liters: 300 }
}
