.levels {
  display: grid;
  grid-template-areas: "head head head" "settings by-type whole-year";
  grid-template-columns: minmax(0, 15rem) minmax(0, 3fr) minmax(0, 2fr);
  gap: 0.8rem 2rem;
}

header { grid-area: head; }
header p { color: var(--muted-foreground); }
.whole-year { grid-area: whole-year; }

select { width: 100%; min-height: 0; height: 1.9rem; padding-block: 0; }
select.set { background-color: var(--selected); font-weight: 600; }

@media (width < 1100px) {
  .levels {
    grid-template-areas: "head head" "settings whole-year" "by-type by-type";
    grid-template-columns: minmax(0, 15rem) minmax(0, 1fr);
  }
}

@media (width < 760px) {
  .levels {
    grid-template-areas: "head" "settings" "whole-year" "by-type";
    grid-template-columns: minmax(0, 1fr);
  }
}
