// Has 1,500 idle ticks pass, and then one with each lag. Returns how many more it puts up with.
fn ticks_left_after(lags: [Lag]) -> Int {
  var lag = Lag { backlog: 5, uncopied: 5 }, patience = Patience(lag), count = 0
  for _ in 0..1500 { patience.note(lag) }
  for next in lags {
    lag = next
    patience.note(lag)
  }

  while not patience.has_run_out() {
    patience.note(lag)
    count += 1
  }

  count
}

const dropped = Lag { backlog: 9, uncopied: 9 }

test "patience lasts for 2,000 ticks in which nothing happens" {
  expect ticks_left_after([]) == 500
}

test "a new low in the backlog restores all patience" {
  expect ticks_left_after([dropped, Lag { backlog: 4, uncopied: 9 }]) == 2000
}

test "the ticks that led up to copying are forgiven, unless entries were dropped since" {
  expect ticks_left_after([Lag { backlog: 5, uncopied: 4 }]) == 2000
  expect ticks_left_after([dropped, dropped, Lag { backlog: 8, uncopied: 8 }]) == 499
}
