.state-table {
  display: grid;
  grid-template: auto minmax(0, max-content) / minmax(0, 1fr);
  align-content: start;
  gap: 0.75rem;
  height: 100%;
  padding: 1rem;
  background: var(--paper);
}

.state-table p { margin: 0; }

.state-name { overflow-wrap: anywhere; }

.event-name { display: flex; align-items: center; margin-inline-end: -0.6rem; }
.event-name button { flex: none; }

/* The headings stay in view, so a very long name mustn't make them tall. */
.event-name span {
  display: -webkit-box;
  -webkit-box-orient: vertical;
  -webkit-line-clamp: 3;
  margin-block: 0.25rem;
  overflow: hidden;
  line-height: 1.25;
  white-space: normal;
  overflow-wrap: anywhere;
}

.entry {
  display: block;
  width: 100%;
  margin-block: 2px;
  padding: 0.35rem 0.45rem;
  border-radius: 6px;
  background: color-mix(in srgb, var(--tone, var(--first)) 13%, transparent);
  font-size: 0.8rem;
  line-height: 1.25;
  text-align: start;
  white-space: normal;
  overflow-wrap: anywhere;
}

.entry:hover { box-shadow: 0 0 0 1px var(--line); }
.entry small { display: block; color: var(--muted-foreground); font-size: 0.72rem; }
.conflict { --tone: var(--conflict-color); color: var(--tone); }
.flagged { --tone: var(--flagged-color); color: var(--tone); font-weight: 600; }
.vacant:not(.flagged) { background: none; color: var(--muted-foreground); }
.state-table :global(td) { padding: 0.25rem; }
.state-table :global(:is(td, th):first-child) { padding-left: 0.75rem; }
.pin-first { margin: 0; border: 1px solid var(--border); border-radius: 10px; }
