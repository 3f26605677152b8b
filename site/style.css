@import "stet/look";

@palette { color: #1f6f5c; gray: warm }

:root {
  --font-text: "Iowan Old Style", "Palatino Linotype", Palatino, Charter, Georgia, "Liberation Serif", serif;
  --font-heading: var(--font-text);
  --paper: light-dark(#f6f1e7, #191815);
  --sheet: light-dark(#fffdf9, #23211d);
  --mirror: light-dark(#f5f8f4, #1f2421);
  --rule: light-dark(#e6dfd0, #3a362f);
  --client: light-dark(#0f6b55, #72d2b4);
  --student: light-dark(#7a3fa3, #d0a6f0);
  --time: light-dark(#1e5da8, #8dbdf5);
  --attention: light-dark(#a8480a, #f5ab66);
  --attention-fill: light-dark(#ec8a2b, #e88f3c);
  --attention-wash: light-dark(#fdecd4, #422c16);
  --bar-height: 3.5rem;
  scroll-padding-top: 5rem;
}

@media screen {
  html, body { background: var(--paper); }
}

/* The frame */

.top-bar {
  position: sticky;
  top: 0;
  z-index: 5;
  display: flex;
  align-items: center;
  gap: 0.25rem;
  height: var(--bar-height);
  padding: 0 1.5rem;
  border-bottom: 1px solid var(--rule);
  background: var(--paper);
}

.top-bar h1 {
  display: flex;
  align-items: center;
  gap: 0.55rem;
  margin: 0 auto 0 0;
  color: var(--client);
  font-size: 1.25rem;
  white-space: nowrap;
}

.workspace {
  display: grid;
  grid-template-columns: minmax(0, 1fr) 21rem;
  align-items: start;
  gap: 1.75rem;
  max-width: 86rem;
  margin: 0 auto;
  padding: 1.25rem 1.5rem 4rem;
}

.workspace > main { padding: 0; }

/* A heading that can be typed over */

.title-field {
  width: 100%;
  min-width: 0;
  height: auto;
  padding: 0.15rem 0.4rem;
  border-color: transparent;
  background: transparent;
  box-shadow: none;
  font: 600 1.25rem/1.3 var(--font-heading);
  text-overflow: ellipsis;
}

.title-field:hover { border-color: var(--rule); }
.title-field::placeholder { font-style: italic; font-weight: 400; }
.script-title { margin-left: -0.4rem; font-size: 2rem; }

.lede { margin: 0.1rem 0 0.4rem; color: var(--muted-foreground); }

.legend {
  display: flex;
  flex-wrap: wrap;
  gap: 0.2rem 1.4rem;
  margin: 0;
  padding: 0;
  font-family: var(--font-text);
  list-style: none;
}

.legend li { margin: 0; }

.add-sequence { width: 100%; height: 3rem; margin-top: 1.25rem; border: 1.5px dashed color-mix(in srgb, var(--muted-foreground) 45%, transparent); border-radius: 14px; background: none; }
.add-sequence:hover { background: var(--sheet); }

/* The inks. None may change a letter's width, since the caret is in another layer. */

.ink-client { color: var(--client); }
.ink-student { color: var(--student); }
.ink-time { color: var(--time); }
.ink-kept { text-decoration: underline dotted var(--muted-foreground) 2px; text-underline-offset: 0.25em; }

.ink-unsure {
  border-radius: 3px;
  background: var(--attention-wash);
  color: var(--attention);
  text-decoration: underline wavy 1px;
  text-underline-offset: 0.25em;
}

.swapped {
  --wash: color-mix(in srgb, currentcolor 15%, transparent);
  border-radius: 3px;
  background: var(--wash);
  box-shadow: 0 0 0 1.5px var(--wash);
}

/* On a narrow screen the outline is below the script, and this link stands in for it. */
.verdict-link { display: none; align-items: center; gap: 0.4rem; margin-top: 0.75rem; font-weight: 600; }
.verdict-link.attention { color: var(--attention); }

@media (max-width: 62rem) {
  .verdict-link { display: flex; }
  .workspace { grid-template-columns: minmax(0, 1fr); }
}

@media (max-width: 40rem) {
  .top-bar { gap: 0; padding: 0 0.5rem 0 0.75rem; }
  .top-bar h1 { min-width: 0; font-size: 1rem; line-height: 1; white-space: normal; }
  .workspace { padding: 1rem 0.75rem 3rem; }
  .script-title { font-size: 1.5rem; }
}
