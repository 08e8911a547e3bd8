.sheet {
  position: relative;
  height: 100%;
  overflow: hidden;
  background: var(--paper);
  container-type: inline-size;
}

#canvas {
  position: absolute;
  inset: 0;
  width: 100%;
  height: 100%;
  background-image: radial-gradient(var(--dot) 1px, transparent 1.2px);
  background-size: 20px 20px;
  cursor: grab;
  touch-action: none;
  user-select: none;
}

.pulled { pointer-events: none; fill: none; stroke: var(--first); stroke-width: 2.5; }
.pulled path { stroke-dasharray: 6 5; }
.pulled circle { fill: var(--first); }

.tether { stroke: var(--first); stroke-width: 3; stroke-dasharray: 3 2; }

.hint, .blank {
  position: absolute;
  margin: 0;
  padding-inline: 1rem;
  color: var(--muted-foreground);
  text-align: center;
  pointer-events: none;
}

.hint { inset: auto 0 1rem; font-size: 0.85rem; }
.blank { inset: 42% 0 auto; }
.blank h2 { margin-bottom: 0.5rem; color: var(--foreground); }
