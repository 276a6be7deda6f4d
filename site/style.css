@import "stet/look";

@palette { color: #e04a12; gray: cool }

:root {
  --stage-middle: light-dark(#ffffff, #273241);
  --stage-edge: light-dark(#dfe5ec, #111720);
  --stage-dot: light-dark(#23364d22, #ffffff16);
}

.app { height: 100dvh }
