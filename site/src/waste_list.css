.waste-list {
  display: grid;
  grid-template-columns: minmax(0, 1fr);
  gap: 0.6rem;
  align-content: start;
}

header p { color: var(--muted-foreground); }
.rows { max-height: 25rem; margin-inline: 0; }
.rows :global(table) { width: 100%; margin: 0; }
.rows :global(:is(th, td)) { padding-inline: 0.5rem; }
.rows :global(tr) { --row-background: var(--card); }
.rows :global(tr:has([aria-current="true"])) { --row-background: var(--selected); }
.fate { color: var(--fate-text); white-space: nowrap; }
button { white-space: nowrap; }
