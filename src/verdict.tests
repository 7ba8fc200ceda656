import ./samples { triangle }

fn books_for(take heights: List<Picometers>) -> Books {
  Books { imbalances: triangle().imbalances(heights), heights, letters_in_transit: 0 }
}

test "an imbalance may reach the tolerance but not pass it, in either direction" {
  books = books_for([1000, each(1890, 1910), 3800])
  expect judge(triangle(), books, 10) == :settled
  expect judge(triangle(), books, 9) == :unsettled(1)
  expect judge(triangle(), books, 4) == :unsettled(2)
}

test "books that are wrong get no verdict" {
  good = books_for([1000, 1900, 3800])
  expect judge(triangle(), Books { ..good, letters_in_transit: 1 }, 9) fails :mail_in_transit
  expect judge(triangle(), Books { ..good, imbalances: [0, 1, 0] }, 9) fails :wrong_imbalance
  expect judge(triangle(), books_for([1001, 1901, 3801]), 9) fails :benchmark_moved
}
