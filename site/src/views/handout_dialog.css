.handout { display: block; width: min(58rem, 100vw - 1.5rem); max-width: none; padding: clamp(1rem, 4vw, 2.25rem); background: var(--sheet); }

.controls { display: flex; gap: 0.5rem; }
.close { margin-left: auto; }
.warnings { margin: 1rem 0 0; padding: 0.6rem 0.85rem; border-radius: 9px; background: var(--attention-wash); }

h2 { margin: 1.5rem 0 0; font: 600 1.9rem/1.2 var(--font-heading); }
h3 { margin: 1.6rem 0 0.7rem; padding-bottom: 0.3rem; border-bottom: 1px solid var(--rule); font: 600 1.25rem var(--font-heading); break-after: avoid; }
h4 { margin: 0 0 0.4rem; color: var(--client); font-size: 0.9rem; break-after: avoid; }

.passages { display: grid; grid-template-columns: repeat(auto-fit, minmax(16rem, 1fr)); gap: 1rem 2.25rem; }
ol { margin: 0; padding-left: 1.5rem; font: 1.02rem/1.5 var(--font-text); overflow-wrap: anywhere; }
li { margin: 0 0 0.35rem; break-inside: avoid; }

@media print {
  .handout { width: auto; padding: 0; background: none; }
  .controls, .warnings { display: none; }
}
