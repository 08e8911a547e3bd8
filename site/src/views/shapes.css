text { text-anchor: middle; dominant-baseline: central; fill: var(--foreground); }

.state > rect {
  fill: var(--card);
  stroke: var(--ink);
  stroke-width: 1.5;
  filter: drop-shadow(0 2px 2px rgb(0 0 0 / 12%));
}

.name { font-size: 15px; font-weight: 600; }
.start { fill: var(--ink); }

.line { fill: none; stroke: var(--line); stroke-width: 1.6; }
.head { fill: var(--line); pointer-events: none; }

.label > rect { fill: var(--paper); stroke: var(--dot); }
.event { font-size: 13px; font-weight: 600; }
.response { font-size: 11.5px; fill: var(--muted-foreground); }

.state, .label { cursor: pointer; outline: none; }

.selected > rect, :focus-visible > rect {
  outline: 2px solid light-dark(#2563eb, #7db1ff);
  outline-offset: 3px;
  border-radius: 10px;
}

/* After Escape, a piece still has the focus, and the arrow keys still move it. */
:focus-visible:not(.selected) > rect { outline-style: dashed; }

/* A wide, unseen stroke makes a thin line easy to click. */
.reach { fill: none; stroke: transparent; stroke-width: 14; cursor: pointer; }

.handle { visibility: hidden; cursor: crosshair; }
.handle circle { fill: var(--primary); stroke: var(--paper); stroke-width: 2; }
.handle path { fill: none; stroke: var(--primary-foreground); stroke-width: 1.8; stroke-linecap: round; }
.selected .handle { visibility: visible; }

@media (hover: hover) {
  .state:hover .handle { visibility: visible; }
}

.tone-first { --tone: var(--first); }
.tone-second { --tone: var(--second); }
.tone-flagged { --tone: var(--flagged-color); }
.tone-conflict { --tone: var(--conflict-color); }

.unreachable > rect { stroke-dasharray: 5 4; filter: none; }
.unreachable .name { fill: var(--muted-foreground); }

rect, .line, .head { transition: fill 0.2s, stroke 0.2s; }

:is(.state, .label):where(:not(.tone-plain)) > rect {
  fill: color-mix(in srgb, var(--tone) 11%, var(--card));
  stroke: var(--tone);
}

.arrow:not(.tone-plain) .line { stroke: var(--tone); stroke-width: 3; }
.head:not(.tone-plain) { fill: var(--tone); stroke: var(--tone); stroke-width: 2; }

.state.current > rect, .label.current > rect { fill: var(--tone); }
.current > text { fill: var(--card); }

.note { pointer-events: none; }
.note rect { fill: var(--first); stroke: var(--paper); stroke-width: 2; }
.note text { fill: var(--card); }

.tag rect { fill: var(--tone); stroke: var(--paper); stroke-width: 1.5; }
.tag text { fill: var(--card); font-size: 11px; font-weight: 700; }
.slim rect { stroke-width: 1; }
.slim text { font-size: 10px; }
.current > .steps rect { fill: var(--card); }
.current > .steps text { fill: var(--tone); }

/* One dash of no length has only its round caps, which make a dot that slides along the arrow. */
.traveler {
  fill: none;
  stroke: var(--tone);
  stroke-width: 13;
  stroke-linecap: round;
  stroke-dasharray: 0 2;
  animation: travel 1.4s ease-in-out infinite;
}

@keyframes travel { to { stroke-dashoffset: -1; } }

@media (prefers-reduced-motion: reduce) {
  .traveler { display: none; }
}
