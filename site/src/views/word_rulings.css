.question {
  display: flex;
  flex-wrap: wrap;
  gap: 0.35rem;
  margin: 0.2rem 0.8rem 0.4rem;
  padding: 0.5rem 0.6rem;
  border-radius: 8px;
  background: var(--attention-wash);
}

.question p { width: 100%; margin: 0; font-size: 0.85rem; overflow-wrap: anywhere; }

.question button { border: 1px solid color-mix(in srgb, var(--attention) 35%, transparent); background: var(--sheet); }
.question button:hover { border-color: var(--attention); }

.rulings { display: grid; gap: 0.75rem; }
.phrase { font: 1rem var(--font-text); overflow-wrap: anywhere; }
.phrase span { font-weight: 700; }
