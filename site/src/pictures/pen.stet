// The few strokes that every picture is made of.
import browser
import math { tau }

// A canvas has this many pixels for each unit of its picture, so that it's sharp on any screen.
pub const sharpness = 2.0

const typeface = "Georgia, 'Liberation Serif', serif"

pub const ice_white = "#f4fcff"
pub const meltwater = "#3f8fc8"
pub const amber = "#f0b860"
pub const ink = "#0b1724"

pub type Point = (F64, F64)

pub type Pen { pub context: CanvasRenderingContext2D }

pub fn pen_for(canvas: HTMLCanvasElement) -> Pen? {
  context = try canvas.get_context("2d")
  context.reset_transform()
  context.scale(sharpness, sharpness)
  context.line_join = :round
  Pen { context }
}

pub fn Pen.rect(self, color: Str, x: F64, y: F64, width: F64, height: F64) {
  @context.fill_style = color
  @context.fill_rect(x, y, width, height)
}

pub fn Pen.polygon(self, color: Str, points: [Point]) {
  @trace_path(points)
  @context.fill_style = color
  @context.fill()
}

pub fn Pen.line(self, color: Str, points: [Point], width: F64 = 1.0, dash: F64 = 0.0) {
  @trace_path(points)
  @stroke(color, width, dash)
}

pub fn Pen.outline(self, color: Str, points: [Point], width: F64 = 1.0, dash: F64 = 0.0) {
  @trace_path(points)
  @context.close_path()
  @stroke(color, width, dash)
}

pub fn Pen.disc(self, color: Str, center: Point, radius: F64) {
  @context.begin_path()
  @context.arc(center.0, center.1, radius, 0, tau)
  @context.fill_style = color
  @context.fill()
}

pub fn Pen.text(
  self,
  color: Str,
  words: Str,
  at: Point,
  size: Int = 13,
  align: CanvasTextAlign = :center,
) {
  @context.font = "{size}px {typeface}"
  @context.text_align = align
  @context.text_baseline = :middle
  @context.fill_style = color
  @context.fill_text(words, at.0, at.1)
}

// Writes on a small plate, so that the words can be read over anything.
pub fn Pen.tag(self, color: Str, ground: Str, words: Str, center: Point) {
  @context.font = "13px {typeface}"
  width = @context.measure_text(words).width + 10.0
  @context.begin_path()
  @context.round_rect(center.0 - width / 2.0, center.1 - 9.0, width, 17.0, 3.0)
  @context.fill_style = ground
  @context.fill()
  @text(color, words, center)
}

// Fills a band across the picture with colors that blend evenly from top to bottom.
pub fn Pen.wash(self, colors: [Text], top: F64, bottom: F64, width: F64) {
  gradient = @context.create_linear_gradient(0, top, 0, bottom)
  for i, color in colors {
    gradient.add_color_stop(F64(i) / F64(colors.size - 1), color)
  }

  @context.fill_style = gradient
  @context.fill_rect(0, top, width, bottom - top)
}

fn Pen.trace_path(self, points: [Point]) {
  @context.begin_path()
  for (x, y) in points { @context.line_to(x, y) }
}

pub fn Pen.stroke(self, color: Str, width: F64, dash: F64 = 0.0) {
  @context.stroke_style = color
  @context.line_width = width
  if dash > 0.0 { @context.set_line_dash([dash, dash]) }
  @context.stroke()
  if dash > 0.0 { @context.set_line_dash(List<F64>()) }
}

pub fn square_around(center: Point, side: F64) -> List<Point> {
  (left, top) = (center.0 - side / 2.0, center.1 - side / 2.0)
  [(left, top), (left + side, top), (left + side, top + side), (left, top + side)]
}

pub fn blend(from: F64, to: F64, share: F64) -> F64 { from + (to - from) * share }

// Blends two colors that are written as 0xrrggbb.
pub fn mix(from: Int, to: Int, share: F64) -> Text {
  channels = [16, 8, 0].map(shift => {
    blend(F64((from >> shift) & 255), F64((to >> shift) & 255), share.clamp(0.0, 1.0)).to_fixed(0)
  })

  "rgb({channels.join(" ")})"
}

// A number from 0 to 1 that looks random, but is the same in every frame.
pub fn scatter(seed: Int) -> F64 { fraction((F64(seed) * 12.9898).sin() * 43758.5453) }

pub fn fraction(number: F64) -> F64 { number - number.floor() }
