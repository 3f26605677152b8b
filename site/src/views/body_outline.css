/* It gives up some height when the list of imbalances above it is long. */
svg { flex: 0 1 auto; width: 100%; max-width: 22rem; min-height: 20rem; margin: 0 auto; }

.area { fill: var(--muted-foreground); stroke: var(--muted-foreground); stroke-opacity: 0.35; stroke-linejoin: round; transition: fill 0.3s, fill-opacity 0.3s; }
.area.timed { fill: var(--client); stroke: var(--client); cursor: pointer; }
.area.uneven { fill: var(--attention-fill); stroke: var(--attention); stroke-opacity: 1; }
.area.lit { stroke: var(--foreground); stroke-opacity: 1; stroke-width: 2; }

.label { color: var(--muted-foreground); cursor: pointer; font-size: 12px; }
.label:hover, .label[aria-pressed="true"] { color: var(--foreground); }
.label.right { text-anchor: end; }
.label.uneven { color: var(--attention); }
.label rect { fill: transparent; }
.label line { stroke: currentcolor; stroke-opacity: 0.3; }
.label circle { fill: var(--foreground); fill-opacity: 0.55; }
.label text { fill: currentcolor; }

.time { fill: var(--foreground); font-size: 13px; font-weight: 700; font-variant-numeric: tabular-nums; }
.uneven .time { fill: var(--attention); }
