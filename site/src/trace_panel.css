.trace { display: flex; flex-direction: column; gap: 0.9rem; outline: none; }
.story { display: grid; gap: 0.7rem; }
.story > p { color: var(--muted-foreground); }

header { display: flex; align-items: center; gap: 0.6rem; }
header h2 { white-space: nowrap; }
header button { flex: none; margin: 0 -0.4rem 0 auto; }

footer { display: flex; flex-wrap: wrap; gap: 0.4rem; margin-top: auto; }

h3 { padding-top: 0.7rem; border-top: 1px solid var(--border); font-size: 1rem; }

.hint { width: 100%; font-size: 0.82rem; color: var(--muted-foreground); }

.verdict {
  padding: 0.1rem 0.55rem;
  border-radius: 1rem;
  background: color-mix(in srgb, var(--fate) 16%, transparent);
  color: var(--fate-text);
  font-size: 0.78rem;
  font-weight: 600;
  text-align: center;
}

.dates { display: grid; grid-template-columns: auto 1fr; gap: 0.1rem 0.8rem; margin: 0; }
.dates dt { font-size: inherit; color: var(--muted-foreground); font-weight: 400; }
.dates dd { margin: 0; }

.swaps { margin: 0; padding: 0; list-style: none; }
.swaps li { position: relative; display: flex; gap: 0.65rem; margin: 0; padding-bottom: 0.75rem; }
.swaps li:last-child { padding-bottom: 0; }

.swaps li:not(:last-child)::before {
  content: "";
  position: absolute;
  inset: 20px auto 0 9px;
  border-left: 2px solid var(--chain);
}

.story b { color: var(--fate-text); }

.numeral {
  flex: none;
  display: grid;
  place-items: center;
  width: 20px;
  height: 20px;
  border-radius: 50%;
  background: var(--chain);
  color: var(--card);
  font-size: 0.78rem;
  font-weight: 700;
}

.story > :is(.rivalry, .crossing) {
  padding: 0.5rem 0.7rem;
  border-radius: 8px;
  background: color-mix(in srgb, var(--oversupply) 12%, transparent);
  color: var(--oversupply-text);
  font-size: 0.88rem;
}
