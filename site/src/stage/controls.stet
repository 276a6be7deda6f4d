// The controls that float over the picture.
import icons { Icon }
import ../panels/icon_button { IconButton }
import ../panels/job_sheet { FittingNotes, StepNotes }
import ../rules/wording { fitting_instruction, instruction }
import ../state/workshop
import ./viewer

pub view ViewButtons() {
  <div class="view-buttons floating">
    <IconButton label="Zoom in" icon={icons.zoom_in} on.click={viewer.zoom_by(1.4)}/>
    <IconButton label="Zoom out" icon={icons.zoom_out} on.click={viewer.zoom_by(1.0 / 1.4)}/>
    <IconButton
      label="Cut it in half"
      icon={icons.slice}
      aria-pressed={viewer.orbit.is_cutaway}
      on.click={viewer.toggle_cutaway()}
    />
    <IconButton label="Reset the view" icon={icons.focus} on.click={viewer.reset_view()}/>
  </div>
}

pub view Dock() {
  <div class="dock floating" tabindex="-1">
    if workshop.current_step is some(at) { <Walk at={at}/> } else { <Spread/> }
  </div>
}

view Spread() {
  <label class="spread">
    "Spread"
    <input
      type="range"
      min="0"
      max="100"
      value={workshop.spread}
      on.input={workshop.set_spread(value)}
    />
  </label>
  if workshop.has_job and viewer.has_graphics {
    <button on.click={viewer.show_whole_job()}>
      <Icon name={icons.scan}/>"Show the whole job"
    </button>
  }
  if workshop.has_job {
    <button
      class="primary"
      on.click={
        workshop.go_to_step(0)
        Window.focus("next-step")
      }
    >
      <Icon name={icons.footprints}/>"Walk me through it"
    </button>
  }
}

view Walk(at: Int) {
  live count = workshop.walk_size

  <div class="caption" role="status">
    if workshop.steps.get(at) is some(step) {
      <small class="muted">"Step {at + 1} of {@count}"</small>
      <strong>{instruction(workshop.job, step)}</strong>
      <StepNotes at={at} step={step}/>
    } else if workshop.fittings.get(at - workshop.steps.size) is some(fitting) {
      <small class="muted">"Step {at + 1} of {@count}, putting it back"</small>
      <strong>{fitting_instruction(workshop.job, fitting)}</strong>
      <FittingNotes fitting={fitting}/>
    }
  </div>
  <div class="walk-buttons">
    <IconButton
      label="Previous step"
      icon={icons.chevron_left}
      data-tip-keys="P"
      disabled={at == 0}
      on.click={workshop.step_by(-1)}
    />
    <IconButton
      label={if workshop.is_playing { "Pause" } else { "Play" }}
      icon={if workshop.is_playing { icons.pause } else { icons.play }}
      on.click={workshop.play_or_pause()}
    />
    <button
      id="next-step"
      class="primary"
      data-tip="Next step"
      data-tip-keys="N"
      disabled={at == @count - 1}
      on.click={workshop.step_by(1)}
    >
      "Next"
    </button>
    <IconButton
      label="Back to the exploded view"
      icon={icons.x}
      data-tip-keys="Esc"
      on.click={workshop.end_walk()}
    />
  </div>
}
