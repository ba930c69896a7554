// The glass urn that hangs over the end of the road, and the beads that fly into it and out of it.
import browser
import math { pi, tau }
import page
import ../color { Color }
import ../race { Race, sight_rows }
import ../road { lanes }
import ../tosses { Toss }
import ../urn { Urn }
import ./camera { Camera, Point, mix }
import ./brushes { Pen, fill_circle, glow, stroke }
import ./palette
import ./track

const golden_angle = 2.399963
const glass_paint = "{palette.panel}d9"

type Jar { center: Point, radius: F64 }

// The page keeps a place for the urn among the figures, which is 2.7 of its radii high.
fn jar_in_place() -> Jar? {
  (place, scene) = (try page.rect(".urn"), try page.rect(".scene"))
  Jar {
    center: Point {
      x: place.x + place.width / 2.0 - scene.x,
      y: place.y + place.height / 2.0 - scene.y,
    },
    radius: place.height / 2.7,
  }
}

// A point that's measured in the jar's radii, from its center.
fn Jar.point(self, x: F64, y: F64) -> Point {
  Point { x: @center.x + x * @radius, y: @center.y + y * @radius }
}

pub fn draw(pen: Pen, camera: Camera, race: Race, in_flight: [Toss]) {
  jar = jar_in_place() else return
  glow(pen, jar.center, jar.radius * 2.4, race.road.urn.leader().paint, 0.45)
  draw_pouring(pen, camera, jar, race)
  draw_glass(pen, jar)
  draw_beads(pen, jar, race.road.urn, camera.row * 0.06)
  for toss in in_flight { draw_toss(pen, camera, jar, toss) }
}

fn draw_glass(pen: Pen, jar: Jar) {
  pen.save()
  pen.translate(jar.center.x, jar.center.y)
  pen.scale(jar.radius, jar.radius)
  handles = Path2D("M-.4-1.12C-1.1-1.4-1.35-.8-.9-.45M.4-1.12C1.1-1.4 1.35-.8.9-.45")
  body = Path2D(
    "M-.52-1.3Q-.26-1.1-.42-.91A1 1 0 0 0-.24.97Q-.1 1.12-.34 1.26"
      + "H.34Q.1 1.12.24.97A1 1 0 0 0 .42-.91Q.26-1.1.52-1.3Z"
  )
  pen.fill_style = glass_paint
  pen.fill(body)
  pen.stroke_style = "#efe6ff"
  pen.line_width = 0.045
  pen.stroke(handles)
  pen.stroke(body)

  pen.begin_path()
  pen.arc(0, 0, 0.91, pi * 1.05, pi * 1.27)
  stroke(pen, "#ffffff55", 0.04)
  pen.restore()
}

// The beads pack like a sunflower's seeds, with the oldest in the middle, so they grow as a
// snowball does.
fn draw_beads(pen: Pen, jar: Jar, urn: Urn, spin: F64) {
  spacing = 0.88 / (F64(urn.beads.size) + 14.0).sqrt()
  for color in Color.all {
    pen.begin_path()
    for i, bead in urn.beads {
      if bead.color != color { continue }
      (distance, angle) = (spacing * (F64(i) + 0.6).sqrt(), F64(i) * golden_angle + spin)
      center = jar.point(distance * angle.cos(), distance * angle.sin())
      radius = spacing * jar.radius * 0.77
      pen.move_to(center.x + radius, center.y)
      pen.arc(center.x, center.y, radius, 0, tau)
    }

    pen.fill_style = color.paint
    pen.fill()
  }
}

// The beads that were drawn for the newest row drop from the urn's foot to their tiles.
fn draw_pouring(pen: Pen, camera: Camera, jar: Jar, race: Race) {
  row = race.road.rows() - 1
  progress = track.age(camera, row)
  if row <= sight_rows or not (0.0 < progress < 1.0) { return }
  spout = jar.point(0.0, 1.2)
  for lane in 0..lanes {
    landing = camera.point(F64(lane) + 0.5, F64(row) + 0.5)
    center = Point {
      x: mix(spout.x, landing.x, progress),
      y: mix(spout.y, landing.y, progress * progress),
    }

    draw_bead(pen, center, jar.radius * 0.07, race.road.tiles[row * lanes + lane].color)
  }
}

// A bead swings wide of the road, so as not to hide the tiles, and drops in at the urn's mouth.
fn draw_toss(pen: Pen, camera: Camera, jar: Jar, toss: Toss) {
  start = camera.point(toss.lane, camera.row)
  side = if start.x < jar.center.x { -1.0 } else { 1.0 }
  (wide, high, mouth) = (
    Point { x: jar.center.x + side * camera.lane_width(camera.row) * 4.5, y: camera.height * 0.5 },
    jar.point(side * 0.6, -3.6),
    jar.point(0.0, -0.9),
  )
  t = toss.progress
  middle = wide.toward(high, t)
  center =
    start.toward(wide, t).toward(middle, t).toward(middle.toward(high.toward(mouth, t), t), t)
  draw_bead(pen, center, jar.radius * mix(0.16, 0.08, t), toss.color)
}

fn draw_bead(pen: Pen, center: Point, radius: F64, color: Color) {
  fill_circle(pen, center, radius, color.paint)
  stroke(pen, "#ffffffcc", radius * 0.22)
}
