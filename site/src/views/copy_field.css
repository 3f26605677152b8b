.copy-field { position: relative; }

/* The two layers have to wrap in just the same places. */
.painted, textarea {
  margin: 0;
  padding: 0.6rem 0.8rem 0.2rem;
  border: 0;
  font: 1.05rem/1.6 var(--font-text);
  font-kerning: none;
  font-variant-ligatures: none;
  letter-spacing: 0;
  white-space: pre-wrap;
  overflow-wrap: anywhere;
}

/* This gives an empty sentence the height of one line. */
.painted::after { content: "\200b"; }

textarea, textarea:focus {
  position: absolute;
  inset: 0;
  width: 100%;
  height: 100%;
  min-height: 0;
  max-height: none;
  overflow: hidden;
  resize: none;
  outline: 0;
  box-shadow: none;
  background: transparent;
  color: transparent;
  caret-color: var(--foreground);
}

textarea::selection { background: color-mix(in srgb, var(--client) 25%, transparent); }
textarea::placeholder { font-style: italic; white-space: nowrap; }

@media (forced-colors: active) { .painted { visibility: hidden; } }
