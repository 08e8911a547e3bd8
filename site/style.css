@import "stet/look";

@palette { color: #0f766e; gray: warm }

:root {
  --font-size: 14px;
  --paper: light-dark(#f8f6f1, #161a1a);
  --dot: light-dark(#dbd6c9, #2b3231);
  --ink: light-dark(#333c3b, #b4c0be);
  --line: light-dark(#778180, #7f8c8a);

  /* The colors of a highlighted route, of the route it's compared with, and of the two flags. */
  --first: light-dark(#0f766e, #3fd0bd);
  --second: light-dark(#7c3aed, #b79bff);
  --gap-color: light-dark(#a8550a, #f5b84a);
  --conflict-color: light-dark(#c62828, #ff8a80);
}

.app { display: flex; flex-direction: column; height: 100dvh; }
.app > main { flex: 1; min-height: 0; }

/* A group of buttons that floats over the diagram. */
.island {
  position: absolute;
  display: flex;
  align-items: center;
  gap: 2px;
  padding: 3px;
  border: 1px solid var(--border);
  border-radius: 11px;
  background: var(--card);
  box-shadow: 0 2px 8px rgb(0 0 0 / 7%);
}
