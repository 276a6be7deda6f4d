import browser
import ../state/workshop
import ./viewer

pub view Stage() {
  <section class="stage" aria-label="Exploded view">
    <canvas
      role="img"
      aria-label="{workshop.target.name()}, in the middle of the picture"
      on.mount={viewer.attach(element)}
    ></canvas>
    if not viewer.has_graphics {
      <p class="no-graphics">
        "This browser can't draw the machine, because WebGL is off. The lists still work."
      </p>
    }
  </section>
}
