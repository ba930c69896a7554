import ./drivings {
  Swerve, driven, no_swerve, quick_third_leg, rich_third_leg, second_leg, whole_tour,
}

fn records_of(tours: [Tour]) -> TourRecords {
  var records = TourRecords {}
  for tour in tours { records.note(tour) }
  records
}

test "the higher score is kept, whichever came first, and comes back exactly" {
  (quick, rich) = (whole_tour(quick_third_leg), whole_tour(rich_third_leg))
  records = records_of(each([quick, rich], [rich, quick]))
  expect json.decode<TourRecords>(json.encode(records)).best(1779) == rich
  expect records.best_score(1779) == 450 and records.best(1780) is none
}

test "a tie keeps the older" {
  older = whole_tour(quick_third_leg)

  // A steer in the last tick changes nothing but where the ball crosses the line.
  var records = records_of([older])
  edit letters = records.drivings.get_or_insert("1779", [])[2]
  letters = letters[..letters.size - 1] + "l"
  newer = records.best(1779) else panic("it no longer finishes")
  expect newer != older and newer.score() == older.score()
  expect records_of([older, newer]).best(1779) == older
  expect records_of([newer, older]).best(1779) == newer
}

test "an unfinished tour isn't kept" {
  swerves = each<List<Swerve>>([], [no_swerve], [no_swerve, second_leg])
  expect records_of([driven(1779, swerves)]) == TourRecords {}
}

test "saved driving that doesn't finish just three legs is ignored, and can be beaten" {
  tour = whole_tour(quick_third_leg)
  [first, second, third] =
    tour.finishes.map(finish => letters_for(finish.driving)) else panic("it has three legs")
  var records = TourRecords {}
  records.drivings["1779"] = each<List<Text>>(
    [],
    [first, second],
    [first, second, third, third],
    ["é?", second, third],
    [first, "s".repeat(3000), third],
    [first, second, third[..third.size - 1]],
  )
  expect records.best(1779) is none
  records.note(tour)
  expect records.best(1779) == tour
}

// People's bests are in this form, so it has to stay.
test "a best is saved as each leg's letters, beside the other tours' bests" {
  var records = TourRecords {}
  records.drivings["17790"] = ["lsr"]
  records.note(whole_tour(quick_third_leg))
  first = "s".repeat(2114)
  second = "s".repeat(200) + "l".repeat(10) + "s".repeat(1902)
  third = "s".repeat(40) + "r".repeat(10) + "s".repeat(2132)
  expect json.encode(records)
    == `{"drivings":{"17790":["lsr"],"1779":["` + [first, second, third].join(`","`) + `"]}}`
}
