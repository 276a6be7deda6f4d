// Paints a picture with WebGL.
import browser
import ../geometry/mesh { Mesh, Vertex }
import ../geometry/space { Frame, Vector }
import ../rules/address { Id }
import ../scene/camera { Camera }
import ../scene/drawn_parts { DrawnPart }
import ../scene/picture { Look }

const vertex_shader: Str = embed "part.vert"
const fragment_shader: Str = embed "part.frag"

// Most tests leave WebGL out, since it would make them run in Chromium.
pub port Graphics {
  context(canvas: HTMLCanvasElement) -> WebGL2RenderingContext?
}

pub data BrowserGraphics {}

pub BrowserGraphics is Graphics {
  fn context(self, canvas: HTMLCanvasElement) -> WebGL2RenderingContext? {
    // The picture is preserved so that it can be printed. It's smoothed by being drawn large, since
    // with antialiasing, some drivers let hidden creases show through.
    canvas.get_context("webgl2", antialias: false, preserve_drawing_buffer: true, stencil: true)
  }
}

// A mesh on the graphics card, with its creases after its corners.
data Model { buffer: WebGLBuffer, corners: Int, creases: Int }

pub type Painter {
  gl: WebGL2RenderingContext,
  uniforms: Map<Text, WebGLUniformLocation?>,
  models: Map<Id, Model> = Map(),
}

pub fn Painter.new(gl: WebGL2RenderingContext) -> Painter {
  program = gl.create_program()
  for (kind, source) in [(gl.vertex_shader, vertex_shader), (gl.fragment_shader, fragment_shader)] {
    shader = gl.create_shader(kind) else continue
    gl.shader_source(shader, source)
    gl.compile_shader(shader)
    gl.attach_shader(program, shader)
  }

  gl.link_program(program)
  gl.use_program(program)
  for feature in [gl.depth_test, gl.cull_face, gl.blend, gl.polygon_offset_fill] {
    gl.enable(feature)
  }

  for attribute in 0..2 { gl.enable_vertex_attrib_array(attribute) }
  gl.blend_func(gl.one, gl.one_minus_src_alpha)

  // Faces are pushed back a little, so that their own creases show.
  gl.polygon_offset(1, 1)
  names: List<Text> = [
    "part", "eye", "lens", "eye_distance", "color", "shine", "cut_side", "is_section",
  ]
  Painter { gl, uniforms: Map.of(names, name => (name, gl.get_uniform_location(program, name))) }
}

pub fn Painter.load(edit self, meshes: Map<Id, Mesh>) {
  for _, model in @models { @gl.delete_buffer(model.buffer) }
  @models.clear()
  for id, mesh in meshes {
    var numbers = List<F32>()
    for vertex in mesh.corners
        + mesh.creases.map(position => Vertex { position, normal: Vector {} }) {
      for triple in [vertex.position, vertex.normal] {
        numbers.extend([F32(triple.x), F32(triple.y), F32(triple.z)])
      }
    }

    buffer = @gl.create_buffer()
    @gl.bind_buffer(@gl.array_buffer, buffer)
    array: Float32Array = numbers
    @gl.buffer_data(@gl.array_buffer, array, @gl.static_draw)
    @models[id] = Model { buffer, corners: mesh.corners.size, creases: mesh.creases.size }
  }
}

pub fn Painter.paint(self, parts: [DrawnPart], looks: [Look], camera: Camera) {
  @begin(camera)

  for at, look in looks {
    if look.opacity >= 0.99 and look.glow <= 0.02 { @draw(parts[at], look, camera.cut_side) }
  }

  // A highlighted part is drawn faintly over everything, and then solidly where it's in sight.
  @gl.disable(@gl.depth_test)
  for at, look in looks {
    if look.glow > 0.02 {
      @draw(parts[at], Look { ..look, opacity: look.glow * 0.22 }, 0)
    }
  }

  @gl.enable(@gl.depth_test)
  for at, look in looks {
    if look.opacity >= 0.99 and look.glow > 0.02 {
      @draw(parts[at], look, look.cut(camera.cut_side))
    }
  }

  // What's fading has to be blended over what's solid.
  for at, look in looks {
    if 0.02 < look.opacity < 0.99 { @draw(parts[at], look, look.cut(camera.cut_side)) }
  }
}

fn Painter.begin(self, camera: Camera) {
  @gl.viewport(0, 0, @gl.drawing_buffer_width, @gl.drawing_buffer_height)
  @gl.clear(@gl.color_buffer_bit | @gl.depth_buffer_bit | @gl.stencil_buffer_bit)
  @set_frame("eye", camera.eye)
  reach = 2 * camera.focal_length
  @gl.uniform2f(@uniforms["lens"], reach / camera.width, reach / camera.height)
  @gl.uniform1f(@uniforms["eye_distance"], camera.distance)
}

fn Painter.draw(self, part: DrawnPart, look: Look, cut_side: F64) {
  model = @models.get(part.item) else return
  @gl.bind_buffer(@gl.array_buffer, model.buffer)
  for attribute in 0..2 {
    @gl.vertex_attrib_pointer(attribute, 3, @gl.float, false, 24, attribute * 12)
  }

  @set_frame("part", part.frame.moved(look.offset))
  @gl.uniform4f(@uniforms["color"], look.color.x, look.color.y, look.color.z, look.opacity)
  @gl.uniform1f(@uniforms["shine"], part.material.shine)
  @gl.uniform1f(@uniforms["cut_side"], cut_side)
  @gl.draw_arrays(@gl.triangles, 0, model.corners)
  @draw_creases(model)
  bounds = part.bounds.moved(look.offset)
  if cut_side != 0.0 and bounds.low.z < 0.0 < bounds.high.z { @draw_section(model) }
}

// Software WebGL gives lines the faces' offset too, by an amount that varies from paint to paint.
fn Painter.draw_creases(self, model: Model) {
  @gl.disable(@gl.polygon_offset_fill)
  @gl.draw_arrays(@gl.lines, model.corners, model.creases)
  @gl.enable(@gl.polygon_offset_fill)
}

// Fills in the face where a part was cut. That's wherever more of its back faces are left than its
// front faces, so the stencil counts those, and then masks a flattened copy of the part.
fn Painter.draw_section(self, model: Model) {
  gl = @gl
  gl.enable(gl.stencil_test)
  gl.disable(gl.cull_face)
  gl.disable(gl.depth_test)
  gl.color_mask(false, false, false, false)
  gl.stencil_func(gl.always, 0, 0xff)
  gl.stencil_op_separate(gl.back, gl.keep, gl.keep, gl.incr_wrap)
  gl.stencil_op_separate(gl.front, gl.keep, gl.keep, gl.decr_wrap)
  gl.draw_arrays(gl.triangles, 0, model.corners)

  gl.enable(gl.depth_test)
  gl.color_mask(true, true, true, true)
  gl.stencil_func(gl.notequal, 0, 0xff)
  gl.stencil_op(gl.zero, gl.zero, gl.zero)
  gl.uniform1i(@uniforms["is_section"], 1)
  gl.draw_arrays(gl.triangles, 0, model.corners)

  gl.uniform1i(@uniforms["is_section"], 0)
  gl.enable(gl.cull_face)
  gl.disable(gl.stencil_test)
}

fn Painter.set_frame(self, uniform: Str, frame: Frame) {
  var matrix = [frame.x, frame.y, frame.z, frame.origin].flat_map(column => [
    column.x,
    column.y,
    column.z,
    0.0,
  ])
  matrix[15] = 1.0
  @gl.uniform_matrix4fv(@uniforms[uniform], false, matrix)
}
