@import "stet/look";

@palette { color: #0f766e; gray: warm }

:root {
  --font-size: 14px;
  --paper: light-dark(#f8f6f1, #171513);
  --dot: light-dark(#dbd6c9, #38332d);
  --ink: light-dark(#333c3b, #b4c0be);
  --line: light-dark(#778180, #7f8c8a);

  /* The colors of a highlighted route, of the route it's compared with, and of the two flags. */
  --first: light-dark(#0f766e, #3fd0bd);
  --second: light-dark(#7c3aed, #b79bff);
  --flagged-color: light-dark(#a8550a, #f5b84a);
  --conflict-color: light-dark(#c62828, #ff8a80);
}

.app { display: flex; flex-direction: column; height: 100dvh; }
.app > main { flex: 1; min-height: 0; }

/* A group of buttons that floats over the diagram. */
.island {
  position: absolute;
  display: flex;
  align-items: center;
  gap: 2px;
  padding: 3px;
  border: 1px solid var(--border);
  border-radius: 11px;
  background: var(--card);
  box-shadow: 0 2px 8px rgb(0 0 0 / 7%);
}

.panel { display: flex; flex-direction: column; height: 100%; background: var(--card); }
.panel :is(h2, h3, p) { margin: 0; }
.panel h2 { font-size: 1.05rem; }
.panel [role="tablist"] { flex: none; margin: 0; padding: 0.3rem 1rem 0; }

.panel [role="tabpanel"] {
  display: grid;
  grid-template-columns: minmax(0, 1fr);
  grid-auto-rows: max-content;
  gap: 0.85rem;
  margin: 0;
  padding: 1rem;
  overflow-y: auto;
  overflow-wrap: anywhere;
}

/* A card for something that the page has noticed, edged in the color that it has on the diagram. */
.finding {
  display: grid;
  gap: 0.5rem;
  padding: 0.75rem;
  border: 1px solid color-mix(in srgb, var(--tone, var(--line)) 40%, var(--card));
  border-radius: 10px;
  background: color-mix(in srgb, var(--tone, var(--line)) 5%, var(--card));
}

.finding h2 { color: var(--tone, inherit); font-size: 1rem; }
.finding.flagged { --tone: var(--flagged-color); }
.finding.conflict { --tone: var(--conflict-color); }

.panel .compact { border: 0; border-radius: 0; }
.panel .compact :is(th, td) { height: auto; min-width: 0; padding: 0.4rem 0.5rem; font-size: 0.82rem; }

/* A data table sets its own least width, which is more than the panel has. */
.panel .compact table { min-width: 0 !important; }
