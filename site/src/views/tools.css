.drawing { left: 0.75rem; top: 0.75rem; }
.zoom { right: 0.75rem; top: 0.75rem; }

.selection { left: 50%; bottom: 0.75rem; width: max-content; max-width: 98%; translate: -50%; }
.selection.raised { bottom: var(--raised-bottom); }
.selection button { flex: none; }

.selection strong {
  max-width: 14rem;
  padding-inline: 0.75rem;
  overflow: hidden;
  text-overflow: ellipsis;
  white-space: nowrap;
}

/* An arrow has up to four buttons, which fit a narrow sheet only without their icons. */
@container (width < 500px) {
  .crowded button { padding-inline: 0.45rem; }
  .crowded :global(svg) { display: none; }
}
