import test_tabs { BrowserTab, css, role, wait }
import ../color { Color }
import ../drivings { Swerve, unsteered }
import ../helpers {
  color_shown, drive_until, expect_beads_painted, gauges_for, look_closely, open_countdown,
  open_race, race_for,
}
import ../race { Race }

with test_tabs

fn width_of(tab: BrowserTab, selector: Str) -> F64 { tab.bounding_box(css(selector)).width }

// A gauge's bar is full when its color has half of the urn.
fn expect_bars(tab: BrowserTab, model: Race) {
  progress = width_of(tab, ".progress span") / width_of(tab, ".progress")
  expect progress.is_near(F64(model.ball.row()) / 240.0, 0.002)
  for i, color in Color.all {
    bar = ".gauge:nth-child({i + 1}) .bar"
    share = F64(model.road.urn.count(color)) / F64(model.road.urn.beads.size)
    expect (width_of(tab, "{bar} span") / width_of(tab, bar)).is_near(2.0 * share, 0.025)
  }
}

test "the gauges, the clock and the painted urn and tiles follow the race" {
  set_time_limit(120s)
  tab = open_race("/?road=7")
  var model = Race(7)
  drive_until(tab, edit model, :careful, race => race.ticks == 320)
  expect tab.texts(css(".gauge")) == gauges_for(model)
  expect tab.texts(role(:timer)) == ["52 s"]
  expect tab.texts(css(".clock small")) == ["{model.ball.along / 10_000} of 240 rows"]

  tab.click("Pause")
  wait(3s)
  expect tab.texts(role(:timer)) == ["52 s"] and tab.texts(css(".gauge")) == gauges_for(model)

  camera = look_closely(tab, model)
  expect_bars(tab, model)
  expect_beads_painted(tab, model)
  for row in model.ball.row() + 3..model.ball.row() + 10 {
    for lane in 0..5 {
      point = camera.point(F64(lane) + 0.16, F64(row) + 0.55)
      expect color_shown(tab, ".scene", point.x, point.y) == model.road.tiles[row * 5 + lane].color
    }
  }
}

test "a touched tile is still painted in its own color, and only it has an outline" {
  set_time_limit(120s)
  tab = open_race("/?road=7")
  var model = Race(7)

  // Stop in the middle of a hop, when the ball and its trail don't hide the tile that it left.
  drive_until(
    tab,
    edit model,
    :careful,
    race => race.ball.motion is :hopping(from) and race.ball.along / 10_000 == from / 10_000 + 1,
  )
  tab.click("Pause")

  camera = look_closely(tab, model)
  row = model.ball.row() - 1
  tiles = model.road.tiles[row * 5..row * 5 + 5]
  expect tiles.any(tile => tile.is_touched) and not tiles.all(tile => tile.is_touched)
  for lane, tile in tiles {
    inside = camera.point(F64(lane) + 0.1, F64(row) + 0.55)
    expect color_shown(tab, ".scene", inside.x, inside.y) == tile.color

    edge = camera.point(F64(lane) + 0.03, F64(row) + 0.55)
    pixel = tab.color_at(css(".scene"), edge.x, edge.y)
    expect (min(pixel.r, min(pixel.g, pixel.b)) > 200) == tile.is_touched
  }
}

test "a driver who chases red is warned, and then taken over" {
  set_time_limit(120s)
  tab = open_race("/?road=7")
  var model = Race(7)
  expect tab.count(css(".notice")) == 0
  drive_until(
    tab,
    edit model,
    :greedy,
    race => 2 * race.road.urn.count(:red) == race.road.urn.beads.size,
  )
  expect tab.texts(css(".notice")) == ["Swerve! Red takes over in 1 tile"]
  drive_until(tab, edit model, :greedy, _ => false)
  expect tab.texts(css(".verdict")) == ["Red took over"]
}

test "a leg's countdown names its prize and time, and its prizes don't add to its clock" {
  tab = open_countdown("/?tour=1779")
  expect tab.texts(css(".briefing > *"))
    == ["Leg 1 of 3: 60.00 s to sunset", "Green is the prize, and banks 0.20 s a tile"]
  expect tab.texts(css(".prize b")) == ["Green prize +0.00 s"]

  race_for(tab, 10s)
  model = unsteered(1779, 400)
  tenths = 2 * (model.road.urn.count(:green) - 3)
  expect tenths > 10 and tab.texts(css(".gauge")) == gauges_for(model)
  expect tab.texts(css(".prize b")) == ["Green prize +{tenths / 10}.{tenths % 10}0 s"]
  expect tab.texts(role(:timer)) == ["50 s"] and tab.count(css(".briefing")) == 0
}
