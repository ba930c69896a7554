import ./drivings { piloted, practiced }
import ./pilot

// The computer drives road 7, after dawdling for some ticks at the start.
fn attempt(idle_ticks: Int, style: pilot.Style = :careful) -> Run {
  piloted(run.replayed(7, List.filled(idle_ticks, :straight)), style: style)
}

test "the faster of two finishes is kept, whichever came first, and comes back exactly" {
  (fast, slow) = (attempt(0), attempt(400))
  expect slow.race.ending() == :finished and fast.race.ticks < slow.race.ticks

  var records = Records {}
  for finish in each([fast, slow], [slow, fast]) { records.note(finish) }
  expect json.try_decode<Records>(json.encode(records))?.best(7) == fast
  expect records.best(8) is none
}

test "a lost race is no record, however short it was" {
  var records = Records {}
  records.note(attempt(0))
  records.note(attempt(0, style: :greedy))
  expect records.best(7) == attempt(0)
}

test "a practice finish neither sets a best nor beats one" {
  practice = practiced(Run(7))
  expect practice.race.ending() == :finished and practice.race.ticks < attempt(400).race.ticks

  var records = Records {}
  if each(false, true) { records.note(attempt(400)) }
  before = copy records
  records.note(practice)
  expect records == before
}

test "saved driving that doesn't finish is ignored, and can be beaten" {
  var records = Records {}
  records.drivings["7"] = each("", "rrr", "é?")
  expect records.best(7) is none
  records.note(attempt(0))
  expect records.best(7) == attempt(0)
}

test "a finish is saved as the first version saved it, and beside the other roads' bests" {
  var records = Records {}
  records.drivings["70"] = "lsr"
  records.note(attempt(0))
  expect json.encode(records).starts_with(`{"drivings":{"70":"lsr","7":"`)
  expect records.drivings.get("7") == attempt(0).driving.map(steer => steer.name[..1]).join("")
}
