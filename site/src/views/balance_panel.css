aside {
  display: flex;
  flex-direction: column;
  position: sticky;
  top: calc(var(--bar-height) + 1.25rem);
  max-height: calc(100dvh - var(--bar-height) - 2.5rem);
  padding: 0.9rem;
  overflow-y: auto;
  border: 1px solid var(--rule);
  border-radius: 14px;
  background: var(--sheet);
}

.verdict { padding: 0.7rem 0.85rem; border-radius: 9px; background: color-mix(in srgb, currentcolor 10%, transparent); color: var(--client); }
.verdict.attention { background: var(--attention-wash); color: var(--attention); }
.verdict.untimed { color: var(--muted-foreground); }
.verdict h2 { display: flex; align-items: center; gap: 0.5rem; margin: 0; color: inherit; font-size: 1.1rem; }
.verdict p { margin: 0.35rem 0 0; color: var(--foreground); }
.verdict button { color: var(--attention); }

.doubts { display: flex; justify-content: space-between; margin: 0.4rem 0 0; padding: 0.6rem 0.25rem 0; border-top: 1px solid var(--rule); }
.doubts span { color: var(--attention); font-weight: 600; }

.side-totals { display: flex; justify-content: space-between; margin: 0.9rem 0.25rem 0; }
.side-totals > :last-child { text-align: right; }
dt { color: var(--muted-foreground); font-size: 0.72rem; font-weight: 600; letter-spacing: 0.08em; text-transform: uppercase; }
dd { margin: 0; font: 600 1.6rem/1.2 var(--font-heading); font-variant-numeric: lining-nums tabular-nums; }

@media (max-width: 62rem) {
  aside { position: static; max-height: none; }
}
