.coverage { display: grid; grid-template-columns: 1fr auto; align-items: baseline; gap: 0.5rem; }
.coverage progress, .coverage small { grid-column: 1 / -1; width: 100%; }

.options { justify-content: space-between; }

.scripts { display: grid; gap: 0.5rem; margin: 0; padding: 0; list-style: none; }
.script { overflow: hidden; border: 1px solid var(--border); border-radius: 10px; }
.script.open { border-color: var(--first); box-shadow: 0 0 0 1px var(--first); }

.heading {
  display: grid;
  grid-template-columns: auto 1fr auto;
  align-items: center;
  gap: 0 0.6rem;
  width: 100%;
  padding: 0.6rem 0.75rem;
  outline-offset: -3px;
  text-align: start;
}

.heading:hover { background: var(--muted); }
.heading small { color: var(--muted-foreground); }
.events { grid-column: 2 / -1; overflow: hidden; text-overflow: ellipsis; white-space: nowrap; }

.ordinal {
  min-width: 1.6rem;
  padding-inline: 0.3rem;
  border-radius: 6px;
  background: var(--muted);
  font-weight: 700;
  line-height: 1.6rem;
  text-align: center;
}

.open .ordinal { background: var(--first); color: var(--card); }

.replay {
  display: flex;
  align-items: center;
  gap: 0.25rem;
  padding: 0.2rem 0.75rem 0.6rem;
}

.replay .primary { flex: none; min-width: 6rem; }
.replay p { margin-left: auto; text-align: end; }

.on-purpose { display: block; color: var(--muted-foreground); font-size: 0.7rem; }
