// Paints a picture with WebGL.
import browser
import ../geometry/mesh { Mesh, Vertex }
import ../geometry/space { Frame, Vector }
import ../rules/address { Id }
import ../scene/camera { Camera }
import ../scene/picture { Look }
import ../scene/pieces { Piece }

const vertex_shader: Str = embed "part.vert"
const fragment_shader: Str = embed "part.frag"

// Most tests leave WebGL out, since it would make them run in Chromium.
pub port Graphics {
  context(canvas: HTMLCanvasElement) -> WebGL2RenderingContext?
}

pub data BrowserGraphics {}

pub BrowserGraphics is Graphics {
  fn context(self, canvas: HTMLCanvasElement) -> WebGL2RenderingContext? {
    // The picture is preserved so that it can be printed. It's smoothed by being drawn large, since
    // with antialiasing, some drivers let hidden creases show through.
    canvas.get_context("webgl2", antialias: false, preserve_drawing_buffer: true)
  }
}

// A mesh on the graphics card, with its creases after its corners.
data Model { buffer: WebGLBuffer, corners: Int, creases: Int }

pub type Painter {
  gl: WebGL2RenderingContext,
  uniforms: Map<Text, WebGLUniformLocation?>,
  models: Map<Id, Model> = Map(),
}

pub fn Painter.new(gl: WebGL2RenderingContext) -> Painter {
  program = gl.create_program()
  for (kind, source) in [(gl.vertex_shader, vertex_shader), (gl.fragment_shader, fragment_shader)] {
    shader = gl.create_shader(kind) else continue
    gl.shader_source(shader, source)
    gl.compile_shader(shader)
    gl.attach_shader(program, shader)
  }

  gl.link_program(program)
  gl.use_program(program)
  for feature in [gl.depth_test, gl.cull_face, gl.blend, gl.polygon_offset_fill] {
    gl.enable(feature)
  }

  for attribute in 0..2 { gl.enable_vertex_attrib_array(attribute) }
  gl.blend_func(gl.one, gl.one_minus_src_alpha)

  // Faces are pushed back a little, so that their own creases show.
  gl.polygon_offset(1, 1)
  names: List<Text> = ["piece", "eye", "lens", "eye_distance", "color", "shine"]
  Painter { gl, uniforms: Map.of(names, name => (name, gl.get_uniform_location(program, name))) }
}

pub fn Painter.load(edit self, meshes: Map<Id, Mesh>) {
  for _, model in @models { @gl.delete_buffer(model.buffer) }
  @models.clear()
  for id, mesh in meshes {
    var numbers = List<F32>()
    for vertex in mesh.corners
        + mesh.creases.map(position => Vertex { position, normal: Vector {} }) {
      for part in [vertex.position, vertex.normal] {
        numbers.extend([F32(part.x), F32(part.y), F32(part.z)])
      }
    }

    buffer = @gl.create_buffer()
    @gl.bind_buffer(@gl.array_buffer, buffer)
    array: Float32Array = numbers
    @gl.buffer_data(@gl.array_buffer, array, @gl.static_draw)
    @models[id] = Model { buffer, corners: mesh.corners.size, creases: mesh.creases.size }
  }
}

pub fn Painter.paint(self, pieces: [Piece], looks: [Look], camera: Camera) {
  @begin(camera)

  // What's fading has to be blended over what's solid.
  for at, look in looks {
    if look.opacity >= 0.99 { @draw(pieces[at], look) }
  }

  for at, look in looks {
    if 0.02 < look.opacity < 0.99 { @draw(pieces[at], look) }
  }

  @gl.disable(@gl.depth_test)
  for at, look in looks {
    if look.glow > 0.02 {
      @draw(pieces[at], Look { ..look, opacity: look.glow * 0.16 })
    }
  }

  @gl.enable(@gl.depth_test)
}

fn Painter.begin(self, camera: Camera) {
  @gl.viewport(0, 0, @gl.drawing_buffer_width, @gl.drawing_buffer_height)
  @gl.clear(@gl.color_buffer_bit | @gl.depth_buffer_bit)
  @set_frame("eye", camera.eye)
  reach = 2 * camera.focal_length
  @gl.uniform2f(@uniforms["lens"], reach / camera.width, reach / camera.height)
  @gl.uniform1f(@uniforms["eye_distance"], camera.distance)
}

fn Painter.draw(self, piece: Piece, look: Look) {
  model = @models.get(piece.item) else return
  @gl.bind_buffer(@gl.array_buffer, model.buffer)
  for attribute in 0..2 {
    @gl.vertex_attrib_pointer(attribute, 3, @gl.float, false, 24, attribute * 12)
  }

  @set_frame("piece", piece.frame.moved(look.offset))
  @gl.uniform4f(@uniforms["color"], look.color.x, look.color.y, look.color.z, look.opacity)
  @gl.uniform1f(@uniforms["shine"], piece.material.shine)
  @gl.draw_arrays(@gl.triangles, 0, model.corners)
  @gl.draw_arrays(@gl.lines, model.corners, model.creases)
}

fn Painter.set_frame(self, uniform: Str, frame: Frame) {
  var matrix = [frame.x, frame.y, frame.z, frame.origin].flat_map(column => [
    column.x,
    column.y,
    column.z,
    0.0,
  ])
  matrix[15] = 1.0
  @gl.uniform_matrix4fv(@uniforms[uniform], false, matrix)
}
