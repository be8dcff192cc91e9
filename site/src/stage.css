.stage {
  position: relative;
  min-height: 0;
}

canvas {
  position: absolute;
  width: 100%;
  height: 100%;
}
