import icons { Icon }

pub view TopBar() {
  <header class="top-bar">
    <h1><Icon name={icons.wrench}/>"Take It Apart"</h1>
  </header>
}
