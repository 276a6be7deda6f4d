// The controls that float over the picture.
import icons { Icon }
import ../panels/icon_button { IconButton }
import ../panels/job_sheet { FittingNotes, StepNotes }
import ../rules/stop { Stop }
import ../state/framing
import ../state/repair
import ../state/walk
import ../words/steps { fitting_instruction, instruction }
import ./viewer

pub view ViewButtons() {
  <div class="view-buttons floating">
    <IconButton label="Zoom in" icon={icons.zoom_in} on.click={viewer.zoom_by(1.4)}/>
    <IconButton label="Zoom out" icon={icons.zoom_out} on.click={viewer.zoom_by(1.0 / 1.4)}/>
    <IconButton
      label="Cut it in half"
      icon={icons.slice}
      aria-pressed={viewer.orbit.is_cutaway}
      on.click={viewer.toggle_cutaway()}
    />
    <IconButton label="Reset the view" icon={icons.focus} on.click={viewer.reset_view()}/>
  </div>
}

pub view Dock() {
  <div class="dock floating" tabindex="-1">
    if walk.stop is some(stop) { <Walk stop={stop}/> } else { <Spread/> }
  </div>
}

view Spread() {
  <label class="spread">
    "Spread"
    <input
      type="range"
      min="0"
      max="100"
      value={framing.spread}
      on.input={framing.set_spread(value)}
    />
  </label>
  if repair.has_job and viewer.has_graphics {
    <button on.click={viewer.show_whole_job()}>
      <Icon name={icons.scan}/>"Show the whole job"
    </button>
  }
  if repair.has_job {
    <button
      class="primary"
      on.click={
        walk.go_to(0)
        Window.focus("next-step")
      }
    >
      <Icon name={icons.footprints}/>"Walk me through it"
    </button>
  }
}

view Walk(stop: Stop) {
  live progress = "Step {stop.number + 1} of {walk.size}"

  <div class="caption" role="status">
    match stop.direction {
      :taking_off => if repair.steps.get(stop.step) is some(step) {
        <small class="muted">{@progress}</small>
        <strong>{instruction(repair.job, step)}</strong>
        <StepNotes at={stop.step} step={step}/>
      }
      :putting_back => if repair.fitting_of(stop.step) is some(fitting) {
        <small class="muted">"{@progress}, putting it back"</small>
        <strong>{fitting_instruction(repair.job, fitting)}</strong>
        <FittingNotes fitting={fitting}/>
      }
    }
  </div>
  <div class="walk-buttons">
    <IconButton
      label="Previous step"
      icon={icons.chevron_left}
      data-tip-keys="P"
      disabled={stop.number == 0}
      on.click={walk.move_by(-1)}
    />
    <IconButton
      label={if walk.is_playing { "Pause" } else { "Play" }}
      icon={if walk.is_playing { icons.pause } else { icons.play }}
      on.click={walk.play_or_pause()}
    />
    <button
      id="next-step"
      class="primary"
      data-tip="Next step"
      data-tip-keys="N"
      disabled={stop.number == walk.size - 1}
      on.click={walk.move_by(1)}
    >
      "Next"
    </button>
    <IconButton
      label="Back to the exploded view"
      icon={icons.x}
      data-tip-keys="Esc"
      on.click={walk.end()}
    />
  </div>
}
