text { text-anchor: middle; dominant-baseline: central; fill: var(--foreground); }

.state > rect {
  fill: var(--card);
  stroke: var(--ink);
  stroke-width: 1.5;
  filter: drop-shadow(0 2px 2px rgb(0 0 0 / 12%));
}

.name { font-size: 15px; font-weight: 600; }
.start { fill: var(--ink); }

.line { fill: none; stroke: var(--line); stroke-width: 1.6; }
.head { fill: var(--line); }

.label > rect { fill: var(--paper); stroke: var(--dot); }
.event { font-size: 13px; font-weight: 600; }
.response { font-size: 11.5px; fill: var(--muted-foreground); }

.state, .label { cursor: pointer; outline: none; }
.selected > rect { outline: 2px dashed var(--ink); outline-offset: 3px; border-radius: 10px; }
