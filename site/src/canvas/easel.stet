// Keeps the canvas up to date with the scene.
import browser
import ../picture/camera { stage_for }
import ../picture/painter { Painter, new_painter, paint, set_shape }
import ../picture/scene { Place, Scene }
import ../rules/point { Bounds, Point }
import ../rules/studio { Studio }
import ./bindings { draw_bindings }
import ./pen { Pen, put_pixels, spare_pen, use_shadow }
import ./vat { draw_vat, draw_water_above }
import ./waterline { clip_above, draw_fade, draw_murk, draw_waterline }
import ./workbench { draw_table }
import ./yard { draw_drops, draw_pegs, draw_yard }

pub type Easel {
  pen: Pen,
  painter: Painter,
  // This holds the picture of the cloth, which is kept until its shape or its dye changes.
  cloth: Pen,
  cloth_corner: Point = Point {},
  dye_version: Int = -1,
  place: Place = :table,
}

pub fn Easel.new(pen: Pen) -> Easel {
  cloth = spare_pen()

  // After its graphics restart, the browser gives each canvas back blank, in any order. A stage of
  // the wrong size is fitted and drawn afresh at the next frame.
  for canvas in [pen.canvas, cloth.canvas] { canvas.on_contextrestored(_ => pen.canvas.width = 0) }

  Easel { pen, painter: new_painter(), cloth }
}

pub fn Easel.show(edit self, scene: Scene, studio: Studio) {
  is_resized = fit(@pen.canvas)
  stage = stage_for(F64(@pen.canvas.width), F64(@pen.canvas.height))
  is_reshaped = is_resized or scene.is_reshaped
  is_recolored = is_reshaped or studio.dye_version != @dye_version or scene.place != @place
  if is_reshaped {
    set_shape(edit @painter, scene.mesh(), stage, scene.stride())
  }

  if is_recolored {
    picture = match scene.surface {
      some(surface) => paint(@painter, surface.dyes_shown(studio.cloth.dyes))
      none => paint(@painter, studio.cloth.dyes)
    }

    put_pixels(@cloth, picture.pixels, picture.width, picture.height)
    @cloth_corner = Point { x: F64(picture.left), y: F64(picture.top) }
    (@dye_version, @place) = (studio.dye_version, scene.place)
  }

  if is_recolored or scene.is_moving { @draw(scene, stage) }
}

// Gives the canvas a pixel for each of the screen's. Returns true if that wiped it.
fn fit(canvas: HTMLCanvasElement) -> Bool {
  ratio = min(window.device_pixel_ratio, 2.0)
  width = (F64(canvas.client_width) * ratio).to_int_clamped(1, 8192)
  height = (F64(canvas.client_height) * ratio).to_int_clamped(1, 8192)
  if canvas.width == width and canvas.height == height { return false }
  canvas.width = width
  canvas.height = height
  true
}

fn Easel.draw(self, scene: Scene, stage: Bounds) {
  scale = F64(@pen.canvas.width) / stage.width()
  @pen.set_transform(scale, 0, 0, scale, -stage.left * scale, -stage.top * scale)
  if scene.fade > 0.0 { draw_place(@pen, scene.last_place, scene, stage) }
  @pen.global_alpha = 1.0 - scene.fade
  draw_place(@pen, scene.place, scene, stage)

  // A faint fade goes behind a dripping bundle, so as not to hide it as it turns.
  if scene.waterline_on_stage() is some(line) {
    @pen.global_alpha = 0.4 * (scene.share_of(:vat) - scene.share_sunk()) * (1.0 - scene.steadied)
    draw_fade(@pen, line)
  }

  @pen.global_alpha = 1.0
  @draw_cloth(scene)

  @pen.global_alpha = scene.share_of(:vat)
  if scene.share_of(:vat) > 0.0 { draw_water_above(@pen, scene.water, scene.seconds) }
  @draw_partly_under(scene)
  @pen.global_alpha = scene.pegs_shown()
  draw_pegs(@pen)
  draw_drops(@pen, scene.drops())
  @pen.global_alpha = 1.0
}

fn draw_place(pen: Pen, place: Place, scene: Scene, stage: Bounds) {
  match place {
    :table => draw_table(pen, stage)
    :vat => draw_vat(pen, stage, scene.water, scene.seconds)
    :yard => draw_yard(pen, stage, scene.seconds)
  }
}

// Cloth that's out of the water is drawn again over it, so that no ripple or bubble crosses it.
fn Easel.draw_partly_under(self, scene: Scene) {
  line = scene.waterline_on_stage() else return
  sunk = scene.share_sunk()
  if sunk > 0.0 {
    @pen.global_alpha = sunk
    @pen.save()
    clip_above(@pen, line)
    @draw_cloth(scene, height: 16.0)
    @pen.restore()
    draw_murk(@pen, line)
  }

  @pen.global_alpha = max(scene.share_of(:table), scene.steadied)
  draw_fade(@pen, line)
  @pen.global_alpha = 1.0 - sunk
  draw_waterline(@pen, line)
}

fn Easel.draw_cloth(self, scene: Scene, height: F64 = 7.0) {
  @pen.save()
  @pen.scale(scene.cloth_scale(), scene.cloth_scale())
  @pen.rotate(scene.cloth_turn())
  @pen.save()
  if scene.share_of(:yard) < 1.0 {
    use_shadow(@pen, height, "rgb(10 8 8 / {(0.6 - 0.6 * scene.share_of(:yard)).to_fixed(2)})")
  }

  @pen.draw_image(@cloth.canvas, @cloth_corner.x, @cloth_corner.y)
  @pen.restore()
  draw_bindings(@pen, scene.bench.bindings, scene.bench.camera)
  @pen.restore()
}
