.sheet { position: relative; height: 100%; overflow: hidden; background: var(--paper); }

#canvas {
  position: absolute;
  inset: 0;
  width: 100%;
  height: 100%;
  background-image: radial-gradient(var(--dot) 1px, transparent 1.2px);
  background-size: 20px 20px;
  cursor: grab;
  touch-action: none;
  user-select: none;
}
