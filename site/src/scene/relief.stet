// The land from straight above, as a background for the maps. Lower ground is darker.
import browser
import ../rules/grid
import ../rules/orchard { Orchard }
import ./color { along, hex }
import ./kept
import ./land { Patch }

pub const size = 480

const by_height = [(-4.0, hex(0x080d24)), (-1.0, hex(0x1e2a52)), (1.5, hex(0x34436c))]

pub fn paint(canvas: HTMLCanvasElement, orchard: Orchard) {
  patches = List.filled_by(size * size, pixel => {
    (x, y) = (across(pixel % size), across(pixel / size))
    Patch { x, y, meters: orchard.height(x, y) }
  })

  kept.paint_once(canvas, pixel => {
    line = land.contour(patches[pixel], patches[max(pixel - 1, 0)], patches[max(pixel - size, 0)])
    along(by_height, patches[pixel].meters).toward(hex(0x8d9bd0), 0.25 * line)
  })
}

fn across(pixel: Int) -> F64 {
  ((F64(pixel) + 0.5) / F64(size) * 2.0 - 1.0) * F64(grid.radius)
}
