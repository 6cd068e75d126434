canvas {
  display: block;
  width: 100%;
  aspect-ratio: 1300 / 1080;
  border-radius: 14px;
  background: #1d1722;
  touch-action: manipulation;
  user-select: none;
  -webkit-tap-highlight-color: transparent;
}

canvas.can-move { cursor: pointer }
