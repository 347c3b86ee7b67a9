// Turns the cloth's mesh and dye into pixels. This is most of a frame's work, so it runs as Wasm.
import ../rules/dye { Dye }
import ../rules/grid { patch_count }
import ../rules/point { Bounds }
import ./color { color_of }
import ./edges { rounded_off }
import ./mesh { Vertex, bounds_of, brightness_of }
import ./raster { Raster }
import ./shading { plain_weave, shaded }

pub unique type Painter { raster: Raster, brightness: List<F64>, weave: List<F64> }

// A picture of the cloth, and where it goes on the stage.
pub data Picture { left: Int, top: Int, width: Int, height: Int, pixels: List<u8> }

export fn new_painter() -> Painter {
  Painter { raster: Raster(), brightness: List.filled(patch_count, 1.0), weave: plain_weave() }
}

// This isn't needed again while only the dye is changing.
export fn set_shape(edit painter: Painter, mesh: [Vertex], stage: Bounds, stride: Int) {
  painter.brightness = brightness_of(mesh)
  painter.raster = Raster.of(mesh, bounds_of(mesh).cut_to(stage), stride)
}

export fn paint(painter: Painter, dyes: [Dye]) -> Picture {
  shown = rounded_off(dyes)
  colors = List.filled_by(patch_count, patch => color_of(shown[patch]) * painter.brightness[patch])
  raster = painter.raster
  Picture {
    left: raster.left,
    top: raster.top,
    width: raster.width,
    height: raster.height,
    pixels: shaded(raster, colors, painter.weave),
  }
}
