// The weather and the country round a yard. Its colors follow the temperature.
import ../rules/calendar { Date }
import ../rules/melting { freezing }
import ../rules/town { Town }
import ./figures { draw_house, draw_palm, draw_pine }
import ./isometric { yard_height, yard_width }
import ./pen { Pen, blend, fraction, mix, scatter }

const horizon = 112.0
const shore = 188.0

pub fn draw_scenery(pen: Pen, town: Town, date: Date, seconds: F64) {
  degrees = town.degrees(date)
  is_frozen = degrees <= freezing
  draw_sky(pen, (F64(degrees - 25) / 65.0).clamp(0.0, 1.0), seconds)
  draw_far_shore(pen, town, degrees)
  draw_water(pen, is_frozen, seconds)
  ground = if is_frozen {
    ["#dbe6ee", "#aebfd0"]
  } else if town == :boston {
    [
      mix(0x9a9a80, 0x7fa35c, F64(degrees - 36) / 30.0),
      mix(0x6d6a58, 0x4d7342, F64(degrees - 36) / 30.0),
    ]
  } else {
    ["#e2c894", "#b99862"]
  }

  pen.wash(ground, shore, yard_height, yard_width)
  for (foot, height) in [((22.0, 268.0), 78.0), ((96.0, 312.0), 52.0), ((52.0, 304.0), 72.0)] {
    if town == :boston {
      draw_pine(pen, foot, height, is_frozen)
    } else {
      draw_palm(pen, foot, height, seconds)
    }
  }

  if is_frozen { draw_snow(pen, seconds) }
}

// The heat runs from 0 to 1.
fn draw_sky(pen: Pen, heat: F64, seconds: F64) {
  pen.wash(
    [mix(0x3d5680, 0x3f97cf, heat), mix(0xe3c3bd, 0xffe3ad, heat)],
    0.0,
    horizon + 1.0,
    yard_width,
  )
  sun = (64.0, blend(72.0, 34.0, heat))
  radius = blend(9.0, 17.0, heat)
  for ring in 1..5 {
    pen.disc("#ffe9b01c", sun, radius * (1.0 + F64(ring) * 0.45))
  }

  pen.disc(mix(0xfff3e0, 0xffdf70, heat), sun, radius)
  for cloud in 1..5 {
    x = fraction(F64(cloud) * 0.29 + seconds * 0.004) * (yard_width + 160.0) - 120.0
    y = 14.0 + scatter(cloud) * 46.0
    pen.polygon("#ffffff38", [
      (x, y),
      (x + 22.0, y - 7.0),
      (x + 36.0, y - 4.0),
      (x + 52.0, y - 9.0),
      (x + 90.0, y),
    ])
  }
}

table hill_height(town: Town) -> F64 {
  :rio or :martinique => 62.0
  :boston or :havana  => 32.0
  else                => 15.0
}

fn draw_far_shore(pen: Pen, town: Town, degrees: Int) {
  greenness = F64(degrees - freezing) / 30.0
  for ridge, color in [mix(0x8794b3, 0x7ba8a0, greenness), mix(0x5f7391, 0x4f8468, greenness)] {
    crest = List.filled_by(57, step => {
      along = F64(step) * 0.22 + F64(ridge * 2 + Int(town))
      swell = 0.65 + 0.25 * along.sin() + 0.12 * (along * 2.7).sin()
      (F64(step) * 10.0, horizon - hill_height(town) * swell / F64(ridge + 1))
    })

    pen.polygon(color, crest + [(yard_width, horizon + 1.0), (0.0, horizon + 1.0)])
  }

  for house in 0..9 {
    foot = (436.0 + F64(house) * 14.0, horizon + 1.0)
    height = if house == 5 { 30.0 } else { 8.0 + scatter(house + 9 * Int(town)) * 10.0 }
    draw_house(
      pen,
      foot,
      height,
      if town == :boston { house % 2 } else { 1 + (house + Int(town)) % 4 },
    )
  }
}

fn draw_water(pen: Pen, is_frozen: Bool, seconds: F64) {
  pen.wash(
    if is_frozen { ["#c9d6e6", "#8fb9d6"] } else { ["#5aa7bd", "#24718f"] },
    horizon,
    shore + 1.0,
    yard_width,
  )
  for glint in 0..60 {
    drift = if is_frozen { 0.0 } else { (seconds + F64(glint)).sin() * 4.0 }
    (x, y) = (scatter(glint) * yard_width + drift, blend(horizon, shore, scatter(glint + 70)))
    pen.rect("#ffffff48", x, y, 14.0, 0.8)
  }
}

fn draw_snow(pen: Pen, seconds: F64) {
  for flake in 0..70 {
    x = scatter(flake) * yard_width + (seconds + F64(flake)).sin() * 5.0
    y = fraction(scatter(flake + 100) + seconds * 0.06) * yard_height
    pen.disc("#ffffffc0", (x, y), 0.7 + scatter(flake + 200))
  }
}
