import icons { Icon }
import ../samples/samples { Sample }
import ../state/workshop

pub view TopBar() {
  <header class="top-bar">
    <h1><Icon name={icons.wrench}/>"Take It Apart"</h1>
    <div class="segmented" role="group" aria-label="Machine">
      for sample in Sample.all {
        <button aria-pressed={sample == workshop.sample} on.click={workshop.open(sample)}>
          {sample.label}
        </button>
      }
    </div>
  </header>
}
