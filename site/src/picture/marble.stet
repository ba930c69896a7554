// The ball, as it rolls, hops and falls.
import browser
import math { pi, tau }
import ../ball { Ball, fall_ticks, hop_length, road_width, tile_size, top_speed }
import ./camera { Camera, Place, Point }
import ./brushes { Pen, faded, fill_shape, stroke }
import ./palette

const trail_ticks = 9.0
const shadow_paint = "{palette.night}80"

pub fn draw(pen: Pen, camera: Camera, ball: Ball, place: Place) {
  ground = camera.point(place.lane, place.row)
  radius = camera.lane_width(place.row) * 0.23
  center = Point {
    x: ground.x + radius * tumble(ball),
    y: ground.y - radius * (0.85 + altitude(ball, place)),
  }

  if ball.motion is not :falling(_) { draw_shadow(pen, ground, radius) }

  shine = pen.create_radial_gradient(
    center.x - radius * 0.35,
    center.y - radius * 0.4,
    radius * 0.1,
    center.x,
    center.y,
    radius,
  )
  shine.add_color_stop(0, "#ffffff")
  shine.add_color_stop(0.6, "#ece6ff")
  shine.add_color_stop(1, "#9488c9")
  pen.begin_path()
  pen.arc(center.x, center.y, radius, 0, tau)
  pen.fill_style = shine
  pen.fill()
  stroke(pen, palette.panel, radius * 0.08)
  draw_stripe(pen, center, radius, place.row * 2.2, F64(ball.drift) / 1800.0)
}

// A streak along the way that the ball has come, which is longer and brighter the faster it's
// going.
pub fn draw_trail(pen: Pen, camera: Camera, ball: Ball, place: Place) {
  if ball.motion != :rolling { return }
  length = trail_ticks / F64(tile_size)
  tail = camera.point(place.lane - F64(ball.drift) * length, place.row - F64(ball.speed) * length)
  outline = [
    camera.point(place.lane - 0.2, place.row),
    camera.point(place.lane + 0.2, place.row),
    tail,
  ]
  fill_shape(pen, outline, faded("#ffffff", 0.6 * F64(ball.speed) / F64(top_speed)))
}

// The ball's height above the road, in its own radii.
fn altitude(ball: Ball, place: Place) -> F64 {
  match ball.motion {
    :rolling => 0.0
    :hopping(from) => {
      progress = ((place.row * F64(tile_size) - F64(from)) / F64(hop_length)).clamp(0.0, 1.0)
      12.0 * progress * (1.0 - progress)
    }
    :falling(ticks) => -18.0 * (F64(ticks) / F64(fall_ticks)).powi(2)
  }
}

// A falling ball is drawn further and further out, in its own radii, or the road would hide it.
fn tumble(ball: Ball) -> F64 {
  :falling(ticks) = ball.motion else return 0.0
  F64(ball.across - road_width / 2).sign() * 10.0 * F64(ticks) / F64(fall_ticks)
}

fn draw_shadow(pen: Pen, ground: Point, radius: F64) {
  pen.begin_path()
  pen.ellipse(ground.x, ground.y, radius * 0.95, radius * 0.42, 0, 0, tau)
  pen.fill_style = shadow_paint
  pen.fill()
}

// A ring around the ball, of which the near half shows, so that it's seen to roll and lean.
fn draw_stripe(pen: Pen, center: Point, radius: F64, roll: F64, lean: F64) {
  bulge = roll.floor_mod(pi).cos()
  start = if bulge > 0.0 { 0.0 } else { pi }
  pen.begin_path()
  pen.ellipse(center.x, center.y, radius * 0.9, radius * 0.9 * bulge.abs(), lean, start, start + pi)
  stroke(pen, "#54307f", radius * 0.18)
}
