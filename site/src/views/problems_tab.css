.choice { display: flex; align-items: center; gap: 0.4rem; }
.choice > :first-child { flex: 1; }
.choice button { flex: none; }
