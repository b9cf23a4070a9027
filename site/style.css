@import "stet/look";

@palette { color: #0b7a75; gray: warm }

:root {
  --font-heading: "Iowan Old Style", Charter, "Palatino Linotype", Georgia, "Liberation Serif", serif;
  --font-size: 14px;
  --paper: light-dark(#f7f3ec, #131211);

  /* Avoidable waste has the straw color of platelets themselves. */
  --avoidable: light-dark(#dd8f00, #f7b733);
  --avoidable-text: light-dark(#935c00, #f7b733);
  --oversupply: light-dark(#8f86c9, #8f88d0);
  --oversupply-text: light-dark(#5f549f, #b0aaea);
  --missed: light-dark(#c8203f, #ff647c);
  --chain: light-dark(#0b7a75, #45d6c6);
  --issued: light-dark(#b3ada3, #66625c);
  --issued-dot: light-dark(#6e6961, #a39e95);
}

/* Whatever stands for a unit takes its color from the unit's fate. */
.issued, .in_stock { --fate: var(--issued); --fate-text: var(--muted-foreground); }
.saved { --fate: var(--chain); --fate-text: var(--chain); }
.avoidable { --fate: var(--avoidable); --fate-text: var(--avoidable-text); }
.oversupply { --fate: var(--oversupply); --fate-text: var(--oversupply-text); }
.missed { --fate: var(--missed); --fate-text: var(--missed); }

html, body { background: var(--paper); }

main {
  display: grid;
  grid-template-columns: minmax(0, 1fr);
  gap: 0.9rem;
  max-width: 1560px;
  margin: 0 auto;
  padding: 1.1rem 1.5rem 2.5rem;
}

h1, h2, h3, p { margin: 0; }
h1 { font-size: 2.1rem; line-height: 1.1; letter-spacing: -0.015em; }
h2 { font-family: var(--font-heading); font-size: 1.3rem; line-height: 1.25; }

.panel {
  min-width: 0;
  padding: 0.9rem 1.1rem;
  border: 1px solid var(--border);
  border-radius: 12px;
  background: var(--card);
}

/* The lines are close together, so a tip mustn't take a click that's meant for the one below. */
[role="tooltip"] { pointer-events: none; }

.stage { display: grid; grid-template-columns: minmax(0, 1fr) 21.5rem; gap: 0.9rem; }

.workbench { display: grid; grid-template-columns: minmax(0, 6fr) minmax(0, 5fr); gap: 0.9rem; }
.levels h3 { font-size: 0.95rem; }
.fine-print { font-size: 0.82rem; color: var(--muted-foreground); text-align: center; }

/* The small data tables of the stock levels, whose columns take what their words need. */
.figures { margin-inline: -0.4rem; padding-inline: 0; }
.figures table { width: 100%; min-width: 0; margin: 0; table-layout: auto; }
.figures tr { --row-background: var(--card); }
.figures :is(th, td) { width: auto; max-width: none; height: 2.3rem; padding: 0 0.4rem; }
.figures td:first-child { font-weight: 600; line-height: 1.15; white-space: normal; }

.chart {
  display: grid;
  grid-template-areas: "head head shelf" ". axis shelf" "names lines shelf" "foot foot foot";
  grid-template-columns: 2.4rem minmax(0, 1fr) 14.5rem;
  grid-template-rows: 1fr auto auto auto;
  align-self: start;
}

.chart > header { grid-area: head; display: grid; align-content: start; }

.chart > footer {
  grid-area: foot;
  display: flex;
  flex-wrap: wrap;
  align-items: center;
  justify-content: space-between;
  gap: 0.3rem 1.5rem;
  padding-top: 0.6rem;
  border-top: 1px solid var(--border);
}

@media (width < 1100px) {
  .stage, .workbench { grid-template-columns: minmax(0, 1fr); }
}

@media (width < 760px) {
  main { padding: 0.9rem 0.6rem 2rem; }
  .panel { padding: 0.8rem; }

  .chart {
    grid-template-areas: "head head" ". axis" "names lines" "foot foot" "shelf shelf";
    grid-template-columns: 2.2rem minmax(0, 1fr);
  }
}
