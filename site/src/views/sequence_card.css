.sequence {
  --gutter: 2.25rem;
  margin-top: 1.25rem;
  border: 1px solid var(--rule);
  border-radius: 14px;
  background: var(--sheet);
  box-shadow: 0 1px 3px rgb(60 40 10 / 6%);
}

header { display: flex; align-items: center; gap: 0.35rem; padding: 0.75rem 0.6rem 0.4rem 0.8rem; }

.sequence-number {
  display: grid;
  flex: none;
  place-items: center;
  width: 1.7rem;
  height: 1.7rem;
  border-radius: 50%;
  background: var(--client);
  color: var(--sheet);
  font-size: 0.85rem;
  font-weight: 600;
}

.passage-heads { display: grid; grid-template-columns: 1fr 1fr; padding: 0 var(--gutter); }

h3 {
  margin: 0;
  padding: 0.3rem 0.8rem 0.45rem;
  color: var(--muted-foreground);
  font: 600 0.72rem/1.4 var(--font-sans);
  letter-spacing: 0.08em;
  text-transform: uppercase;
}

.length { margin-left: 0.4rem; color: var(--foreground); font-size: 0.8rem; letter-spacing: 0; }

footer { padding: 0.4rem var(--gutter); border-top: 1px solid var(--rule); }

.sentences { gap: 0; margin: 0; padding: 0; }

.sentences > :global(li) {
  display: grid;
  grid-template-columns: var(--gutter) minmax(0, 1fr) var(--gutter);
  align-items: start;
  gap: 0;
  margin: 0;
  padding: 0;
  border: 0;
  border-top: 1px solid var(--rule);
  border-radius: 0;
  background: linear-gradient(to right, var(--sheet) 50%, var(--mirror) 50%);
}

.sentences > :global(li > button:first-child) { justify-self: center; margin-top: 0.4rem; opacity: 0.55; }

@media (max-width: 40rem) {
  .sequence { --gutter: 1.9rem; }
  .sentences > :global(li) { background: var(--sheet); }
}
