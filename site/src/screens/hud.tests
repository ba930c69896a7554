import test_tabs { css, role, wait }
import ../helpers { color_shown, drive_until, gauges_for, start_race }
import ../picture/camera { Camera }
import ../race { Race }

with test_tabs

test "the gauges, the clock and the painted tiles follow the race" {
  set_time_limit(120s)
  tab = start_race()
  var model = Race(7)
  drive_until(tab, edit model, :careful, race => race.ticks == 320)
  expect tab.texts(css(".gauge")) == gauges_for(model)
  expect tab.texts(role(:timer)) == ["52 s"]
  expect tab.texts(css(".clock small")) == ["{model.ball.along / 10_000} of 240 rows"]

  tab.click("Pause")
  wait(3s)
  expect tab.texts(role(:timer)) == ["52 s"] and tab.texts(css(".gauge")) == gauges_for(model)

  tab.resize(1280, 800)
  wait(100ms)
  camera = Camera(1280.0, 800.0, F64(model.ball.along) / 10_000.0, model.bends)
  for row in model.ball.row() + 3..model.ball.row() + 10 {
    for lane in 0..5 {
      point = camera.point(F64(lane) + 0.16, F64(row) + 0.55)
      expect color_shown(tab, ".scene", point.x, point.y) == model.road.tiles[row * 5 + lane].color
    }
  }
}

test "a driver who chases red is warned, and then taken over" {
  set_time_limit(120s)
  tab = start_race()
  var model = Race(7)
  expect tab.count(css(".notice")) == 0
  drive_until(
    tab,
    edit model,
    :greedy,
    race => 2 * race.road.urn.count(:red) == race.road.urn.beads.size,
  )
  expect tab.texts(css(".notice")) == ["Swerve! Red takes over in 1 tile"]
  drive_until(tab, edit model, :greedy, _ => false)
  expect tab.texts(css(".verdict")) == ["Red took over"]
}
