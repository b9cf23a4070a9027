table {
  width: 100%;
  margin: 0;
  table-layout: fixed;
  border-collapse: separate;
  border-spacing: 2px;
}

th, td { height: auto; padding: 0; border: 0; text-align: center; vertical-align: middle; }

th {
  font-size: 0.75rem;
  font-weight: 400;
  line-height: 1.3;
  color: var(--muted-foreground);
  white-space: normal;
}

th[rowspan] { width: min(3.6rem, 13vw); vertical-align: bottom; }
.types th { font-weight: 700; color: var(--foreground); }

label {
  display: flex;
  align-items: center;
  justify-content: center;
  height: 2rem;
  margin: 0;
  border-radius: 5px;
  background: var(--muted);
  cursor: pointer;
}

label:has(:checked) { background: var(--selected); }
label:has(:disabled) { background: var(--secondary); cursor: default; }
input { align-self: center; margin: 0; }

.presets { display: grid; grid-template-columns: 1fr 1fr; gap: 0.3rem; }
.presets button { padding-inline: 0.25rem; }
.presets .own { grid-column: 1 / -1; }
.presets [aria-pressed="true"] { background: var(--selected); color: var(--primary-text); }
