.chain { pointer-events: none; stroke-linecap: round; }
.halo { stroke: var(--fate); stroke-width: 13; opacity: 0.28; }
.core { stroke: var(--fate); stroke-width: 4; }
.dead-end { fill: none; stroke: var(--oversupply-text); stroke-width: 1.3; }

.stair, .swap-number { --delay: calc(var(--step) * 0.3s); }
.stair line { stroke: var(--chain); stroke-dasharray: 1 2; animation: draw 0.15s linear backwards; }
.stair .tread { stroke-width: 3.5; animation-delay: calc(var(--delay) - 0.15s); }
.stair .riser { stroke-width: 1.5; animation-delay: var(--delay); }
.landing { fill: var(--chain); animation: appear 0.1s calc(var(--delay) + 0.1s) backwards; }
.goal { r: 6px; fill: var(--missed); stroke: var(--missed); stroke-width: 9; stroke-opacity: 0.25; }

.swap-number { overflow: visible; animation: appear 0.1s var(--delay) backwards; }
.swap-number circle { fill: var(--chain); stroke: var(--card); }
.swap-number text { fill: var(--card); font-size: 10px; font-weight: 700; text-anchor: middle; }

@keyframes draw { from { stroke-dashoffset: 1.05; } }
@keyframes appear { from { opacity: 0; } }

@media (prefers-reduced-motion: reduce) {
  .stair line, .landing, .swap-number { animation: none; }
}
