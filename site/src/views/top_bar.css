header {
  display: flex;
  align-items: center;
  gap: 0.25rem;
  padding: 0.5rem 0.75rem;
  border-bottom: 1px solid var(--border);
  background: var(--card);
}

h1 { display: flex; align-items: center; gap: 0.6rem; margin: 0 0.5rem 0 0; font-size: 1rem; white-space: nowrap; }

h1 :global(svg) {
  box-sizing: content-box;
  padding: 0.45rem;
  border-radius: 8px;
  background: var(--primary);
  color: var(--primary-foreground);
}

input { flex: 0 1 22rem; min-width: 0; margin-right: auto; font-size: 1rem; text-overflow: ellipsis; }
input:not(:hover, :focus) { border-color: transparent; background: none; box-shadow: none; }

@media (max-width: 940px) {
  h1 { margin: 0; }
  h1 span { position: absolute; clip-path: inset(50%); }
}

@media (max-width: 480px) {
  header { gap: 0; padding-inline: 0.25rem; }
  h1 { position: absolute; clip-path: inset(50%); }
}
