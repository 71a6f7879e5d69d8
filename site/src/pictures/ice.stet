// Draws a stack of ice, block by block.
import ../rules/stack { Stack }
import ./isometric { Camera }
import ./pen { Pen, fraction, mix, scatter }

pub data Shades { top: Text, left: Text, right: Text }

// A box is given by its lowest back corner and its size, in blocks.
pub data Cuboid { x: F64, y: F64, z: F64, length: F64, width: F64, height: F64 }

pub fn draw_cuboid(pen: Pen, camera: Camera, box: Cuboid, shades: Shades) {
  top = camera.level(box.x, box.y, box.z + box.height, box.length, box.width)
  foot = camera.level(box.x, box.y, box.z, box.length, box.width)
  pen.polygon(shades.left, [top[3], top[2], foot[2], foot[3]])
  pen.polygon(shades.right, [top[2], top[1], foot[1], foot[2]])
  pen.polygon(shades.top, top)
}

// Where the warm air gets at ice, its top blushes and its sides run wet.
pub fn ice_shades(blush: F64) -> Shades {
  Shades {
    top: mix(0xf4fcff, 0xffe6c4, blush),
    left: mix(0xbfe4f5, 0x7fd6f2, blush),
    right: mix(0x8cc3e3, 0x3f9fd8, blush),
  }
}

// The heights are in blocks, and may be on their way to the stack's. The thaw runs from 0 to 1.
pub fn draw_stack(pen: Pen, stack: Stack, heights: [F64], thaw: F64, seconds: F64) {
  camera = Camera(stack.room)
  for square, height in heights {
    if height <= 0.0 { continue }
    (x, y) = stack.room.position(square)
    hidden = min(
      stack.room.square_at(x + 1, y).map(next => heights[next]) else 0.0,
      stack.room.square_at(x, y + 1).map(next => heights[next]) else 0.0,
    )
    shades = ice_shades(thaw * F64(stack.faces_at(square)).sqrt() * 0.4)
    for layer in max(0, hidden.floor().to_int_clamped(0, 12) - 1)..height.ceil()
        .to_int_clamped(0, 12) {
      draw_block(pen, camera, F64(x), F64(y), F64(layer), min(1.0, height - F64(layer)), shades)
    }

    if scatter(square) < thaw * 2.0 and height > hidden {
      fallen = fraction(seconds * 0.4 + scatter(square + 500))
      drop = camera.at(F64(x) + 1.0, F64(y) + 1.0, height * (1.0 - fallen * fallen))
      pen.disc("#4aa3dc", drop, 1.5)
    }
  }
}

// A block that's less than whole is both lower and narrower.
pub fn draw_block(pen: Pen, camera: Camera, x: F64, y: F64, z: F64, share: F64, shades: Shades) {
  gap = 0.02 + 0.22 * (1.0 - share) * (1.0 - share)
  side = 1.0 - 2.0 * gap
  box = Cuboid { x: x + gap, y: y + gap, z, length: side, width: side, height: share * 0.97 }
  draw_cuboid(pen, camera, box, shades)
  top = camera.level(box.x, box.y, z + box.height, side, side)
  pen.line("#ffffffb0", [top[3], top[2], top[1]], width: 0.7)
  pen.line("#7fb6d660", [top[3], top[0], top[1]], width: 0.7)
}
