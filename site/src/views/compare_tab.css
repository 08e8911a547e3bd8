.alike { --tone: var(--first); }
.alike .row { --gap: 0.4rem; }
.alike button { max-width: 100%; white-space: normal; }

.pair { display: grid; grid-template-columns: repeat(2, minmax(0, 1fr)); gap: 0.6rem; margin-top: 0.5rem; }
.pair h2 { grid-column: 1 / -1; }
.pair select { width: 100%; color: var(--foreground); }

.first { color: var(--first); }
.second { color: var(--second); }
.decisive { font-weight: 700; }

.verdict { display: grid; gap: 0.6rem; }
