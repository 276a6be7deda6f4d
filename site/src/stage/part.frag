#version 300 es
precision highp float;

in vec3 world;
in vec3 seen_at;
in vec3 seen_normal;

uniform vec4 color;
uniform float shine;
uniform float cut_side;
uniform bool is_section;

out vec4 pixel;

// The lights move with the camera, so no side of a machine is ever in the dark.
vec3 lit(vec3 normal) {
  vec3 to_eye = normalize(-seen_at);
  vec3 to_lamp = normalize(vec3(-0.35, 0.7, 0.62));
  vec3 mirrored = reflect(-to_eye, normal);

  float diffuse = 0.68 + 0.12 * normal.y + 0.4 * max(dot(normal, to_lamp), 0.0);
  float bands = 1.0 + shine * 0.17 * sin(mirrored.y * 5.0 + mirrored.x * 1.5);
  float highlight = pow(max(dot(mirrored, to_lamp), 0.0), 10.0) * (0.06 + 0.3 * shine);
  float outline = mix(0.62, 1.0, smoothstep(0.0, 0.3, abs(dot(normal, to_eye))));
  return min(color.rgb * diffuse * bands * outline + highlight, 1.0);
}

vec3 hatched() {
  return color.rgb * (mod(gl_FragCoord.x + gl_FragCoord.y, 14.0) < 3.0 ? 0.8 : 1.12);
}

void main() {
  if (world.z * cut_side > 0.0) discard;

  // A crease has no normal.
  vec3 shade = length(seen_normal) < 0.01 ? color.rgb * 0.36 : lit(normalize(seen_normal));
  if (is_section) shade = hatched();
  pixel = vec4(shade * color.a, color.a);
}
