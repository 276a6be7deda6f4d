// The picture that's on the screen, and the camera that sees it.
import browser
import extra/gestures { Motion }
import ../geometry/solids { mesh_of }
import ../geometry/space { Vector }
import ../rules/instance { Instance }
import ../samples/samples { Sample }
import ../scene/callouts { callouts, marked_parts, tags }
import ../scene/drawn_parts { drawn_parts_of }
import ../scene/picking { first_hit }
import ../scene/camera { Camera, Orbit }
import ../scene/picture { Look, Picture, picture_of }
import ../scene/scene { Tone, at_stop, overview }
import ../scene/whole_job { Viewport, job_balloons, step_anchors, whole_job }
import ../state/framing
import ../state/repair
import ../state/walk
import ../state/workshop
import ./painter { Graphics, Painter }

const glide_ms = 750.0

pub var orbit = Orbit {}
pub var has_graphics = true
var size = (800.0, 600.0)
var painter: Painter? = none
var screen: HTMLCanvasElement? = none

pub live parts = drawn_parts_of(workshop.machine)

// The shapes are a value of their own, so that most edits don't rebuild the meshes.
live shapes = Map.of(workshop.machine.places, place => (place.slot.item, place.item.shapes))
live meshes = Map.of_pairs(@shapes.map((id, list) => (id, mesh_of(list))))

// The margins are for the legend and the controls that float over the picture.
pub live room = Viewport {
  width: @size.0,
  height: @size.1,
  side: 56,
  end: min(100.0, @size.1 * 0.3),
}

live spread = F64(framing.spread) / 100

live scene = match walk.stop {
  some(stop) => at_stop(workshop.machine, @parts, repair.job, stop)
  none if framing.shows_whole_job => whole_job(workshop.machine, @parts, repair.job, @spread, @room)
  none => overview(workshop.machine, @parts, workshop.choice, repair.job, @spread)
}

live goal = picture_of(@parts, @scene)

var glided = Picture { looks: [], center: Vector {}, radius: 0.0 }
var glided_sample: Sample? = none

// `glided` is a frame behind a change of machine, and its looks have to match the parts.
pub live picture = if @glided.looks.size == @parts.size { @glided } else { @goal }

pub live camera =
  @orbit.swung(@picture.swing).camera(@picture.center, @picture.radius, @size.0, @size.1)

live marked = repair.steps.map(step => marked_parts(@parts, repair.job, step))
pub live overview_callouts = callouts(@parts, @picture.looks, @marked, @camera)
pub live anchors = step_anchors(workshop.machine, @parts, repair.job)
pub live whole_job_balloons = job_balloons(@parts, @picture.looks, @anchors, @camera, @room)
pub live twin_tags = tags(@parts, @picture.looks, workshop.other_uses, @camera)

pub fn shows(tone: Tone) -> Bool { @scene.poses.any(pose => pose.tone == tone) }

pub fn follow(motion: Motion) { @orbit.follow(motion.dx, motion.dy, motion.scale) }
pub fn zoom_by(scale: F64) { @orbit.follow(0, 0, scale) }
pub fn toggle_cutaway() { @orbit.is_cutaway = not @orbit.is_cutaway }
pub fn reset_view() { @orbit = Orbit {} }

// The job is fitted to the view that the camera starts with.
pub fn show_whole_job() {
  @orbit = Orbit { is_cutaway: @orbit.is_cutaway }
  framing.show_whole_job()
}

pub fn part_at(x: F64, y: F64) -> Instance? {
  if not @has_graphics { return none }
  first_hit(@parts, @picture.looks, @meshes, @camera.ray_through(x, y), @camera.cut_side)
}

task glide {
  restart on @goal

  // A machine that has just been opened starts out assembled, and then comes apart.
  if @glided_sample != workshop.sample {
    @glided_sample = workshop.sample
    @glided =
      picture_of(@parts, overview(workshop.machine, @parts, workshop.choice, repair.job, 0.0))
  }

  if @has_graphics and not Window.matches_media("(prefers-reduced-motion: reduce)") {
    from = copy @glided

    // Counting the first frame keeps the picture moving while a slider restarts this at every one.
    var now = await Window.next_frame()
    start = now - 16.0
    while now < start + glide_ms {
      @glided = from.toward(@goal, 1.0 - (1.0 - (now - start) / glide_ms).powi(3))
      now = await Window.next_frame()
    }
  }

  @glided = @goal
}

task load_meshes {
  restart on @meshes

  if edit @painter is some(painter) { painter.load(@meshes) }
  paint()
}

task repaint {
  restart on @picture, @camera

  paint()
}

fn paint() {
  if @painter is some(painter) { painter.paint(@parts, @picture.looks, @camera) }
}

// This borrows the screen's canvas, which has the meshes, and leaves it as it was.
pub fn paint_on_paper(paper: HTMLCanvasElement, looks: [Look], seen_by: Camera) {
  canvas = @screen else return
  pen = paper.get_context("2d") else return
  (width, height) = (canvas.width, canvas.height)
  for sheet in [paper, canvas] {
    sheet.width = seen_by.width * 3
    sheet.height = seen_by.height * 3
  }

  if @painter is some(painter) { painter.paint(@parts, looks, seen_by) }
  pen.draw_image(canvas, 0, 0)
  canvas.width = width
  canvas.height = height
  paint()
}

pub fn attach(canvas: HTMLCanvasElement) {
  gl = Graphics.context(canvas) else {
    @has_graphics = false
    return
  }

  @screen = canvas
  fit(canvas)
  start_painting(gl)
  ResizeObserver(_ => fit(canvas)).observe(canvas)

  // A browser only gives a lost context back if the event's default is prevented.
  canvas.on_webglcontextlost(event => event.prevent_default())
  canvas.on_webglcontextrestored(_ => start_painting(gl))
}

fn start_painting(gl: WebGL2RenderingContext) {
  var fresh = Painter(gl)
  fresh.load(@meshes)
  @painter = fresh
  paint()
}

fn fit(canvas: HTMLCanvasElement) {
  @size = (F64(max(canvas.client_width, 1)), F64(max(canvas.client_height, 1)))
  sharpness = (window.device_pixel_ratio * 1.5).clamp(2.0, 3.0)
  canvas.width = @size.0 * sharpness
  canvas.height = @size.1 * sharpness
  paint()
}
