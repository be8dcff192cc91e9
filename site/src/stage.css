.stage {
  position: relative;
  min-height: 0;
  cursor: pointer;
  touch-action: none;
  user-select: none;
  -webkit-tap-highlight-color: transparent;
}

canvas {
  position: absolute;
  width: 100%;
  height: 100%;
}
