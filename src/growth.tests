import ./samples { choice, count, order }

test "trees gain their growth each year" {
  slow = Count { ..count("fir", 4.5, 10), growth: 0.75 }
  expect height_after(slow, 0) == 4.5
  expect height_after(slow, 3) == 6.75
}

test "losses compound, and round down" {
  expect survival_after(count("fir", 4, 10, loss_percent: 10), 0) == certain
  expect survival_after(count("fir", 4, 10, loss_percent: 10), 2) == 810_000_000
  expect survival_after(count("fir", 4, 10, loss_percent: 5), 5) == 773_780_937  // of 773,780,937.5
  expect survival_after(count("fir", 4, 10, loss_percent: 100), 1) == 0
  expect survival_after(count("fir", 4, 10), 9998) == certain
}

test "a tree has to fit in the year when it's cut, and both ends of a range are included" {
  contract = order("a", 2030, 1, [choice("fir", 7, 8)])
  expect best_choice(contract, count("fir", 3.99, 1), 2027) is none
  expect best_choice(contract, count("fir", 4, 1), 2027) == 0
  expect best_choice(contract, count("fir", 5, 1), 2027) == 0
  expect best_choice(contract, count("fir", 5.01, 1), 2027) is none
  expect best_choice(contract, count("fir", 7, 1), 2027) is none
}

test "one choice has to fit the species, the height and the grade together" {
  request = order("a", 2027, 1, [choice("fir", 7, 8), choice("pine", 5, 6), choice("fir", 6, 9)])
  expect best_choice(request, count("fir", 7, 1), 2027) == 0
  expect best_choice(request, count("pine", 5, 1), 2027) == 1
  expect best_choice(request, count("fir", 9, 1), 2027) == 2
  expect best_choice(request, count("pine", 7, 1), 2027) is none
  expect best_choice(request, count("fir", 7, 1, grade: :no_2), 2027) is none
}
