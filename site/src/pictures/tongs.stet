// Draws what the player is doing to a stack: looking at a pile, or carrying a block.
import ../rules/stack { Stack }
import ../words { tons }
import ./ice { draw_block, ice_shades }
import ./isometric { Camera, yard_height, yard_width }
import ./pen { Pen, amber, ice_white, ink }
import ./scale { in_blocks }

pub type Tongs = over_pile(square: Int, hint: Text) | carrying(from: Int, to: Int)

pub fn draw_tongs(pen: Pen, stack: Stack, tongs: Tongs) {
  match tongs {
    :over_pile(square, hint) => draw_pointed_pile(pen, stack, square, hint)
    :carrying(from, to) => draw_carried_block(pen, stack, from, to)
  }
}

fn draw_pointed_pile(pen: Pen, stack: Stack, square: Int, hint: Str) {
  mark_top(pen, stack, square, amber)
  faces = stack.faces_at(square).with_noun("face", "faces")
  caption(pen, "{tons(stack.piles[square])}, {faces} exposed. {hint}")
}

fn draw_carried_block(pen: Pen, stack: Stack, from: Int, to: Int) {
  mark_top(pen, stack, from, amber)
  mark_top(pen, stack, to, if stack.can_move_block(from, to) { ink } else { "#d8402a" })
  camera = Camera(stack.room)
  (x, y) = stack.room.position(to)
  (z, share) = (in_blocks(stack.piles[to]) + 0.5, in_blocks(stack.top_block(from)))
  draw_block(pen, camera, F64(x), F64(y), z, share, ice_shades(1.0))

  (middle, grip) = camera.above(stack.room, to, z + share / 2.0)
  hook = (middle, grip - camera.unit * 1.5)
  pen.line("#39424d", [(middle, 0.0), hook], width: 1.5)
  for reach in [-camera.unit, camera.unit] {
    pen.line(
      "#39424d",
      [hook, (middle + reach * 1.2, grip - camera.unit * 0.6), (middle + reach * 0.8, grip)],
      width: 2.0,
    )
  }

  caption(pen, effect_of_move(stack, from, to))
}

fn effect_of_move(take stack: Stack, from: Int, to: Int) -> Text {
  if not stack.can_move_block(from, to) { return "This pile can't go any higher." }
  faces = stack.exposed_faces()
  stack.move_block(from, to)
  "Exposed faces: {faces} → {stack.exposed_faces()}"
}

fn mark_top(pen: Pen, stack: Stack, square: Int, color: Str) {
  (x, y) = stack.room.position(square)
  top = Camera(stack.room).level(F64(x), F64(y), in_blocks(stack.piles[square]), 1.0, 1.0)
  pen.outline(color, top, width: 2.0)
}

fn caption(pen: Pen, words: Str) {
  pen.tag(ice_white, ink, words, (yard_width / 2.0, yard_height - 12.0))
}
