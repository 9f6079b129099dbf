test "it takes more than half of the live votes to win" {
  expect decide([3, 2, none], []) == :stop(:winner(0))
  expect decide([none, 1, none], []) == :stop(:winner(1))
  expect decide([3, 2, 1], []) == :drop(Drop { loser: 2, last_place: [2] })

  half = Int.max_value() / 2
  expect decide([half, half + 1], []) == :stop(:winner(1))
}

test "nobody wins without a vote" {
  expect decide([0, none], []) == :stop(:no_votes)
  expect decide([none, none], []) == :stop(:no_votes)
}

test "a candidate with no votes is last, but one who's out isn't" {
  expect decide([none, 2, 0, 2], []) == :drop(Drop { loser: 2, last_place: [2] })
}

test "a tie for last place drops whoever the tie order names first" {
  expect decide([1, 2, 1, 1], [1, 2, 3, 0]) == :drop(Drop { loser: 2, last_place: [0, 2, 3] })
  expect decide([5, 5], [1, 0]) == :drop(Drop { loser: 1, last_place: [0, 1] })
}

test "a tie isn't broken unless the order names everyone in it" {
  expect decide([1, 2, 1], []) == :stop(:unbroken_tie([0, 2]))
  expect decide([1, 2, 1], [0, 1]) == :stop(:unbroken_tie([0, 2]))
  expect decide([1, 2, 1], [2, 0]) == :drop(Drop { loser: 2, last_place: [0, 2] })
}
