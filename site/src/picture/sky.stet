// The land and sky behind the road. The sun is the race's clock, and the urn's leading color stains
// the sky as it nears a takeover.
import browser
import ../race { Race }
import ./camera { Camera, Point, mix }
import ./brushes { Pen, faded, fill_circle, fill_shape, glow, scatter }
import ./palette

const near_hills_paint = "#30205a"

pub fn draw(pen: Pen, camera: Camera, race: Race) {
  dusk = F64(race.ticks) / F64(race.ticks_allowed)
  draw_air(pen, camera, dusk)
  draw_stars(pen, camera, dusk)
  draw_sun(pen, camera, dusk)
  draw_hills(pen, camera, 1, "#4a2c6b")
  draw_hills(pen, camera, 2, near_hills_paint)
  draw_valley(pen, camera)
  draw_stain(pen, camera, race)
}

fn valley_top(camera: Camera) -> F64 { (camera.horizon() + camera.height * 0.045).round() }

fn draw_air(pen: Pen, camera: Camera, dusk: F64) {
  air = pen.create_linear_gradient(0, 0, 0, camera.horizon())
  air.add_color_stop(0, "#191546")
  air.add_color_stop(0.55, "#54307f")
  air.add_color_stop(1, "#e58a7b")
  pen.fill_style = air
  pen.fill_rect(0, 0, camera.width, valley_top(camera))
  pen.fill_style = faded("#0d0b2a", 0.75 * dusk * dusk)
  pen.fill_rect(0, 0, camera.width, valley_top(camera))
}

fn draw_stars(pen: Pen, camera: Camera, dusk: F64) {
  for star in 0..70 {
    x = (scatter(star) - camera.heading * 0.06).floor_mod(1.0) * camera.width
    depth = scatter(star + 100)
    paint = faded("#ffffff", (1.0 - depth) * mix(0.45, 1.0, dusk))
    fill_circle(pen, Point { x, y: depth * camera.horizon() }, 0.5 + scatter(star + 200), paint)
  }
}

fn draw_sun(pen: Pen, camera: Camera, dusk: F64) {
  radius = min(camera.height * 0.045, camera.width * 0.06)
  center = Point {
    x: camera.width * (0.13 - 0.04 * camera.heading.sin()),
    y: mix(camera.horizon() * 0.8, camera.horizon() + radius, dusk),
  }

  glow(pen, center, radius * 7.0, "#ffa66b", 0.6)
  fill_circle(pen, center, radius, "#ffe9c4")
}

// A range with a higher number is nearer, so it's lower and slides further in a bend.
fn draw_hills(pen: Pen, camera: Camera, range: Int, paint: Str) {
  nearness = F64(range)
  var outline: List<Point> = [Point { x: 0.0, y: valley_top(camera) + 1.0 }]
  for i in 0..=80 {
    x = camera.width * F64(i) / 80.0
    at = x / camera.height * 5.0 + camera.heading * nearness + nearness * 11.0
    ridge = 0.5 + 0.3 * at.sin() + 0.15 * (at * 2.3).sin() + 0.05 * (at * 6.1).sin()
    outline.push(Point {
      x,
      y: camera.horizon() + camera.height * (0.022 * nearness - 0.06 * ridge),
    })
  }

  outline.push(Point { x: camera.width, y: valley_top(camera) + 1.0 })
  fill_shape(pen, outline, paint)
}

// The lights of the valley pass far below the road, which gives a sense of speed.
fn draw_valley(pen: Pen, camera: Camera) {
  top = valley_top(camera)
  dark = pen.create_linear_gradient(0, top, 0, camera.height * 0.8)
  dark.add_color_stop(0, near_hills_paint)
  dark.add_color_stop(1, palette.night)
  pen.fill_style = dark
  pen.fill_rect(0, top, camera.width, camera.height - top)

  for light in 0..150 {
    distance = (scatter(light + 300) - camera.row / 70.0).floor_mod(1.0)
    scale = 1.0 / (0.8 + distance * 7.0)
    side = (scatter(light + 500) - camera.heading * 0.06).floor_mod(1.0) - 0.5
    center = Point {
      x: camera.width * (0.5 + side * 5.0 * scale),
      y: mix(camera.horizon(), camera.height, scale),
    }

    fill_circle(pen, center, 0.6 + 3.0 * scale, faded("#ffd9b0", 0.7 * (1.0 - distance)))
  }
}

fn draw_stain(pen: Pen, camera: Camera, race: Race) {
  leader = race.road.urn.leader()
  share = F64(race.road.urn.count(leader)) / F64(race.road.urn.beads.size)
  strength = ((share - 0.3) / 0.2).clamp(0.0, 1.0)
  if strength == 0.0 { return }
  stain = pen.create_linear_gradient(0, 0, 0, camera.height)
  stain.add_color_stop(0, faded(leader.paint, 0.1 * strength))
  stain.add_color_stop(0.36, faded(leader.paint, 0.42 * strength))
  stain.add_color_stop(0.7, faded(leader.paint, 0.0))
  pen.fill_style = stain
  pen.fill_rect(0, 0, camera.width, camera.height * 0.7)
}
