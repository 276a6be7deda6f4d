import ./stage/painter { BrowserGraphics, Graphics }
import ./stage/stage { Stage }

with Graphics = BrowserGraphics {}

view Page() {
  <main class="app"><Stage/></main>
}
