.copies { display: grid; grid-template-columns: repeat(2, minmax(0, 1fr)); align-self: stretch; }
.copies > :last-child { border-left: 1px dashed var(--rule); background-color: var(--mirror); }

.copy { display: flex; flex-direction: column; }
.copy:has(:global(textarea):focus) { border-radius: 6px; outline: 2px solid var(--ring); outline-offset: -2px; }

.copies > .copy.lit { background-color: light-dark(#fdf6d8, #37321c); }

.side-name { display: none; }

.absent {
  display: grid;
  place-items: center;
  margin: 0;
  padding: 0.5rem;
  background-image: repeating-linear-gradient(135deg, transparent 0 9px, var(--rule) 9px 10px);
  color: var(--muted-foreground);
  font: italic 0.95rem var(--font-text);
}

footer {
  display: flex;
  flex-wrap: wrap;
  align-items: start;
  justify-content: end;
  padding: 0 0.3rem 0.3rem 0.8rem;
}

/* The credits get the column's whole width, and the tools go under them if there's no room beside. */
.credits { display: flex; flex: auto; flex-wrap: wrap; gap: 0 0.9rem; margin: 0.25rem 0 0.2rem; padding: 0; list-style: none; }
.credits li { margin: 0; color: var(--muted-foreground); font-size: 0.78rem; font-variant-numeric: tabular-nums; }
.credits li::before { content: ""; display: inline-block; width: 0.45rem; height: 0.45rem; margin-right: 0.35rem; border: 1px solid var(--client); border-radius: 50%; background: var(--client); }
.credits .by-you { font-style: italic; }
.credits .by-you::before { content: none; }
.credits :is(.unread, .unchecked) { color: var(--attention); font-weight: 600; }
.credits :is(.uncounted, .unread, .unchecked)::before { border-color: currentcolor; background: none; }

.tools { display: flex; }
.tool { flex: none; height: 1.6rem; min-height: 0; padding: 0 0.4rem; color: var(--muted-foreground); font-size: 0.75rem; }
.tool[aria-pressed="true"] { background: var(--attention-wash); color: var(--attention); }
.remove { justify-self: center; margin-top: 0.55rem; color: var(--muted-foreground); }

/* With a mouse, a row's tools wait until it's pointed at or typed in. */
@media (hover: hover) and (min-width: 40.01rem) {
  .copy:not(:hover, :focus-within) .tool:not([aria-pressed="true"], [aria-expanded="true"]),
  :global(li):not(:hover, :focus-within) > .remove { opacity: 0; }
}

@media (max-width: 40rem) {
  .copies { grid-template-columns: minmax(0, 1fr); }
  .copies > :last-child { border-top: 1px dashed var(--rule); border-left: 0; }

  .side-name {
    display: block;
    margin: 0.5rem 0.8rem -0.5rem;
    color: var(--muted-foreground);
    font-size: 0.68rem;
    font-weight: 600;
    letter-spacing: 0.08em;
    text-transform: uppercase;
  }
}
