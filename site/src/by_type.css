.by-type { grid-area: by-type; container-type: inline-size; }
p { margin-top: 0.4rem; font-size: 0.82rem; color: var(--muted-foreground); }
.figures :global(tbody tr:last-child) { --row-background: var(--muted); font-weight: 600; }

@container (width < 480px) {
  .figures :global(:is(th, td)) { padding-inline: 0.15rem; font-size: 0.8rem; }
  .figures :global(:is(th, th *)) { font-size: 0.72rem; line-height: 1.15; white-space: normal; }
}

/* On the smallest phones, seven headings only fit on their sides. */
@container (width < 310px) {
  .figures :global(table) { table-layout: fixed; }
  .figures :global(th) { padding-block: 0.3rem; vertical-align: bottom; }
  .figures :global(th:not(:first-child) > *) { display: inline-block; writing-mode: sideways-lr; white-space: nowrap; }
}
