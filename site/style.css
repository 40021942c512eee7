@import "stet/look";

@palette { color: #2f8f83 }

body {
  overflow: hidden;
  background: #2c4a2b;
}

.stage {
  position: fixed;
  inset: 0;
  overflow: hidden;
}

.stage canvas {
  position: absolute;
  max-width: none;
}

.stage canvas.full {
  width: 100%;
  height: 100%;
}
