// Turns the cloth's mesh and dye into pixels.
import ../rules/dye { Dye }
import ../rules/grid { patch_count }
import ../rules/point { Bounds }
import ./color { color_of }
import ./mesh { Vertex, bounds_of, brightness_of }
import ./raster { Raster }
import ./shading { plain_weave, shaded }

pub type Painter { pub readonly raster: Raster, brightness: List<F64>, weave: List<F64> }

pub fn Painter.new() -> Painter {
  Painter { raster: Raster(), brightness: List.filled(patch_count, 1.0), weave: plain_weave() }
}

// This is the slow half, and isn't needed while only the dye is changing.
pub fn Painter.shape(edit self, mesh: [Vertex], stage: Bounds) {
  @brightness = brightness_of(mesh)
  @raster.draw(mesh, bounds_of(mesh).cut_to(stage))
}

pub fn Painter.pixels(self, dyes: [Dye]) -> List<u8> {
  colors = List.filled_by(patch_count, patch => color_of(dyes[patch]) * @brightness[patch])
  shaded(@raster, colors, @weave)
}
