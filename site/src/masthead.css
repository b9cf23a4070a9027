.masthead { display: flex; flex-wrap: wrap; align-items: center; gap: 0.5rem 2rem; }
.lede { flex: 1 1 24rem; max-width: 50rem; color: var(--muted-foreground); }
.lede b { color: var(--fate-text, var(--foreground)); }

.undo-redo { display: flex; margin-left: auto; }
