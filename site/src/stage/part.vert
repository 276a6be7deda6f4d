#version 300 es

layout(location = 0) in vec3 position;
layout(location = 1) in vec3 normal;

uniform mat4 part;
uniform mat4 eye;
uniform vec2 lens;
uniform float eye_distance;
uniform bool is_section;

out vec3 world;
out vec3 seen_at;
out vec3 seen_normal;

void main() {
  world = (part * vec4(position, 1.0)).xyz;
  if (is_section) world.z = 0.0;
  seen_at = (world - eye[3].xyz) * mat3(eye);
  seen_normal = (mat3(part) * normal) * mat3(eye);

  float near = eye_distance * 0.05, far = eye_distance * 20.0;
  float depth = ((far + near) * -seen_at.z - 2.0 * far * near) / (far - near);
  gl_Position = vec4(seen_at.xy * lens, depth, -seen_at.z);
}
