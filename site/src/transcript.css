.transcript > button { width: fit-content; margin: 0; }
.rows { margin-inline: 0; }
.rows :global(table) { width: 100%; margin: 0; }
.rows :global(td) { white-space: normal; }
.rows :global(tr) { --row-background: var(--card); }
