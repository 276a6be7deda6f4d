// The controls that float over the picture.
import icons
import ../panels/icon_button { IconButton }
import ../state/workshop
import ./viewer

pub view ViewButtons() {
  <div class="view-buttons floating">
    <IconButton label="Zoom in" icon={icons.zoom_in} on.click={viewer.zoom_by(1.4)}/>
    <IconButton label="Zoom out" icon={icons.zoom_out} on.click={viewer.zoom_by(1.0 / 1.4)}/>
    <IconButton label="Reset the view" icon={icons.focus} on.click={viewer.reset_view()}/>
  </div>
}

pub view Dock() {
  <div class="dock floating">
    <label class="spread">
      "Spread"
      <input
        type="range"
        min="0"
        max="100"
        value={workshop.spread}
        on.input={workshop.set_spread(value)}
      />
    </label>
  </div>
}
