.thorough-switch { display: flex; flex-wrap: wrap; align-items: center; justify-content: space-between; gap: 0 0.75rem; }
.thorough-switch label { margin: 0; font-weight: 600; }

.tallies, .misses ul { display: grid; gap: 0.3rem; margin: 0; padding: 0; list-style: none; }
.tallies li { display: flex; align-items: baseline; justify-content: space-between; gap: 0.5rem; }

/* There may be hundreds, which mustn't push the scripts out of reach. */
.misses { margin: 0; }
.misses ul { max-height: 11.5rem; overflow-y: auto; }
.misses li { display: grid; }
