// The trees, houses and people in a yard's picture.
import ./pen { Pen, Point, ice_white, scatter }

const coats: List<Text> = ["#a8402f", "#2f4d73", "#d1902e", "#5c3a63", "#2e6656"]
const plasters: List<Text> = ["#9a5744", "#efe3cb", "#e8b46a", "#d98c7c", "#a9cfc8"]

pub fn draw_pine(pen: Pen, foot: Point, height: F64, is_snowy: Bool) {
  (x, y) = foot
  pen.rect("#49321f", x - 2.0, y - height / 4.0, 4.0, height / 4.0)
  for tier in 0..4 {
    base = y - height * (0.12 + F64(tier) * 0.18)
    (tip, reach) = (base - height * 0.36, height * (0.28 - F64(tier) * 0.05))
    pen.polygon("#24493f", [(x - reach, base), (x, tip), (x + reach, base)])
    pen.polygon(if is_snowy { "#c9dbe6" } else { "#37664e" }, [
      (x - reach, base),
      (x, tip),
      (x - reach / 4.0, base - 5.0),
    ])
  }
}

pub fn draw_palm(pen: Pen, foot: Point, height: F64, seconds: F64) {
  (x, y) = (foot.0 + 8.0 + (seconds * 0.8 + height).sin() * 1.5, foot.1 - height)
  pen.line("#7a5638", [foot, (foot.0 + 1.5, foot.1 - height / 2.0), (x, y)], width: 3.5)
  for frond in 0..7 {
    angle = 2.9 + F64(frond) * 0.6
    (east, south) = (angle.cos() * height * 0.42, angle.sin() * height * 0.3)
    pen.polygon(if frond % 2 == 0 { "#2c6a45" } else { "#48904f" }, [
      (x, y),
      (x + east * 0.6, y + south * 0.8 - 4.0),
      (x + east, y + south + 9.0),
      (x + east * 0.45, y + south * 0.6 + 4.0),
    ])
  }
}

pub fn draw_house(pen: Pen, foot: Point, height: F64, plaster: Int) {
  (x, eaves) = (foot.0, foot.1 - height)
  pen.rect(plasters[plaster], x - 6.0, eaves, 12.0, height)
  pen.polygon("#6b3a30", [(x - 7.5, eaves), (x, eaves - height * 0.45), (x + 7.5, eaves)])
  for left in [x - 3.5, x + 1.5] { pen.rect("#3b2f38", left, eaves + 2.5, 2.0, 3.0) }
}

fn draw_person(pen: Pen, foot: Point, who: Int) {
  (x, y) = foot
  for left in [x - 2.4, x + 0.6] { pen.rect("#2b2320", left, y - 5.0, 1.8, 5.0) }
  pen.polygon(coats[who % coats.size], [
    (x - 4.0, y - 4.0),
    (x - 2.5, y - 14.0),
    (x + 2.5, y - 14.0),
    (x + 4.0, y - 4.0),
  ])
  pen.disc(if who % 3 == 1 { "#8a5a3c" } else { "#d9a77f" }, (x, y - 16.0), 2.6)
  pen.rect("#2b2320", x - 3.8, y - 18.2, 7.6, 1.0)
  pen.rect("#2b2320", x - 2.0, y - 20.5, 4.0, 2.5)
}

// Each crew opens a patch of black water in the pond, and the first few can be seen sawing.
pub fn draw_crews(pen: Pen, crews: Int, seconds: F64) {
  for crew in 0..crews {
    (x, y) = (14.0 + F64(crew % 6) * 11.0 - F64(crew / 6) * 3.0, 150.0 + F64(crew / 6) * 7.0)
    pen.polygon("#1b3a57", [(x, y), (x + 10.0, y), (x + 7.5, y + 6.0), (x - 2.5, y + 6.0)])
  }

  for crew in 0..min(crews, 3) {
    (x, stroke) = (16.0 + F64(crew) * 22.0, (seconds * 4.0 + F64(crew)).sin() * 2.0)
    draw_person(pen, (x, 147.0), crew)
    pen.line("#39424d", [(x + 3.0, 136.0 + stroke), (x + 10.0, 151.0 + stroke)], width: 1.5)
  }
}

// One person stands for every four tons of demand, and has a piece of ice if there's any to be had.
pub fn draw_customers(pen: Pen, demand_tons: F64, are_served: Bool, seconds: F64) {
  for who in 0..(demand_tons / 4.0).ceil().to_int_clamped(0, 20) {
    row = F64(who / 5)
    x = 484.0 - row * 26.0 + F64(who % 5) * (16.0 + row * 5.0)
    y = 256.0 + row * 17.0 + scatter(who) * 6.0 + (seconds * 2.0 + F64(who)).sin() * 0.4
    draw_person(pen, (x, y), who + who / 5)
    if are_served { pen.rect(ice_white, x - 7.0, y - 12.0, 4.5, 4.5) }
  }
}
