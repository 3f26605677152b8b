.time-dialog { width: min(30rem, 100vw - 1rem); max-width: none; padding: clamp(0.75rem, 4vw, 1.5rem); background: var(--sheet); }

.words { margin: 0.5rem 0 0.75rem; color: var(--muted-foreground); font: 1rem/1.5 var(--font-text); overflow-wrap: anywhere; }

form { display: grid; gap: 0.5rem; }
form p { margin: 0; }

.line { display: grid; grid-template-columns: 3.6rem minmax(0, 4fr) minmax(0, 3fr) 1.5rem; align-items: center; gap: 0.25rem; }
.line :is(input, select) { width: 100%; min-width: 0; padding-left: 0.4rem; }
.line input { padding-right: 0.2rem; }
.heads { color: var(--muted-foreground); font-size: 0.78rem; }
.refusal { grid-column: 1 / -1; color: var(--attention); }

.add { justify-self: start; }
footer { display: flex; flex-wrap: wrap; justify-content: end; gap: 0.5rem; }
.drop { margin-right: auto; }
