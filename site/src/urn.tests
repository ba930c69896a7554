expect Color.all.map(color => Urn().percent(color)) == [25, 25, 25, 25]
expect [percent_of(0, 7), percent_of(1, 3), percent_of(2, 3), percent_of(1, 8)] == [0, 33, 67, 13]

test "a bead raises its own color's odds and lowers the others'" {
  var urn = Urn()
  for tile in 0..4 { urn.add(Bead { color: :green, tile }) }
  expect Color.all.map(color => urn.count(color)) == [3, 3, 7, 3]
  expect Color.all.map(color => urn.percent(color)) == [19, 19, 44, 19]
  expect urn.leader() == :green
}
