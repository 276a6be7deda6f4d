// The picture of the machine, and what's laid over it.
import browser
import icons { Icon }
import extra/gestures
import ../state/framing
import ../state/listing
import ../state/repair
import ../state/typing { finish_typing }
import ../state/walk
import ../state/workshop
import ./balloon_layer { JobBalloons }
import ./controls { Dock, ViewButtons }
import ./viewer

pub view Stage() {
  <section class="stage" aria-label="Exploded view">
    <Drawing/>
    if viewer.has_graphics {
      if framing.shows_whole_job {
        <JobBalloons balloons={viewer.whole_job_balloons} room={viewer.room}/>
      } else if walk.stop is none and framing.spread > 30 {
        <OverviewCallouts/>
        <TwinTags/>
      }
      <Legend/>
      <ViewButtons/>
    } else {
      <p class="no-graphics">
        "This browser can't draw the machine, because WebGL is off. The lists still work."
      </p>
    }
    <Dock/>
  </section>
}

view Drawing() {
  var pointers = gestures.Pointers.new()
  var resting_at: (F64, F64)? = none
  live subject = if framing.shows_whole_job { "The whole job" } else { workshop.target.name() }
  live hovered = if @resting_at is some((x, y)) { viewer.part_at(x, y) } else { none }

  fn move(event: PointerEvent) {
    motion = @pointers.move(event)
    if motion is some(drag) { viewer.follow(drag) }
    @resting_at = if motion is none and not event.touch { (event.x, event.y) } else { none }
  }

  fn lift(event: PointerEvent) {
    is_tap = @pointers.lift(event)
    if is_tap and viewer.part_at(event.x, event.y) is some(part) { workshop.choose_copy(part) }
  }

  fn press(event: KeyEvent) {
    viewer.follow(gestures.key(event, 200, 200) else return)
    event.prevent_default()
  }

  <canvas
    role="img"
    tabindex="0"
    aria-label="{@subject}, in the middle of the picture. The arrow keys turn it."
    class.over-part={@hovered is not none}
    on.mount={viewer.attach(element)}
    on.pointerdown={
      finish_typing()
      @pointers.press(event)
    }
    on.pointermove={move(event)}
    on.pointerup={lift(event)}
    on.pointercancel={@pointers.cancel(event)}
    on.pointerleave={@resting_at = none}
    on.wheel.prevent={viewer.zoom_by(gestures.wheel(event, always_zooms: true).scale)}
    on.keydown={press(event)}
  ></canvas>
  if @hovered is some(part) and @resting_at is some((x, y)) {
    <span class="name-tag" style.left="{x}px" style.top="{y}px">
      {workshop.machine.place(part.address).name()}
    </span>
  }
}

view OverviewCallouts() {
  <div class="balloons" aria-hidden="true">
    for callout in viewer.overview_callouts {
      <div
        class="leader"
        class.replaces={repair.is_replaced_at(callout.step)}
        style.left="{callout.x}px"
        style.top="{callout.y - callout.rise}px"
        style.height="{callout.rise}px"
      >
        <span class="balloon">"{callout.step + 1}"</span>
      </div>
    }
  </div>
}

view TwinTags() {
  for at, tag in viewer.twin_tags key at {
    <button
      class="plain twin-tag"
      style.left="{tag.x}px"
      style.top="{tag.y}px"
      on.click={workshop.choose(tag.use.address)}
    >
      if tag.heading is some(degrees) {
        <span style.rotate="{degrees}deg"><Icon name={icons.arrow_right}/></span>
      }
      <span class="words">{tag.use.name()}</span>
    </button>
  }
}

view Legend() {
  <div class="legend">
    if repair.has_job { <ColorKey is_whole_job={framing.shows_whole_job}/> }
    <p>"Click a part to choose it. Drag to turn."</p>
  </div>
}

pub view ColorKey(is_whole_job: Bool) {
  <ul class="color-key">
    <li class="replaced">
      if listing.has_entries { "Being replaced" } else { {workshop.target.name()} }
    </li>
    if is_whole_job {
      <li class="faded">"Stays on"</li>
    } else {
      if viewer.shows(:chosen) { <li class="chosen">{workshop.target.name()}</li> }
      if viewer.shows(:twin) { <li class="twin">"The same part elsewhere"</li> }
      if viewer.shows(:current) {
        <li class="current">
          if walk.stop?.direction == :putting_back { "Going back now" } else { "Coming off now" }
        </li>
      }
    }
  </ul>
}
