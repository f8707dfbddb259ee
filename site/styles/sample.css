/* The panel under the keyboard, and the marked sample text in it. */
.panel {
  display: grid;
  grid-template-columns: minmax(0, 1fr);
  gap: 0.6rem;
  padding: 0.85rem 1.2rem 1.1rem;
  border: 1px solid var(--border);
  border-radius: calc(var(--radius) * 1.5);
  background: var(--sheet);
}

.panel p, .panel h3 { margin: 0 }
.panel-bar { display: flex; flex-wrap: wrap; align-items: center; gap: 0.5rem }
.panel-bar > :first-child { margin-inline-end: auto }
.total { color: var(--wait-ink); font-weight: 600 }

.specimen { font: 1.35rem/1.85 var(--font-heading); white-space: pre-wrap; overflow-wrap: anywhere }
.word.accident { text-decoration: underline wavy var(--harm-ink) 1.5px; text-underline-offset: 0.28em }
.costly { padding: 0 0.1em; border-radius: 0.2em; background: var(--wait-tint) }

.marked { position: relative }

.extra, .costly::before {
  position: absolute;
  margin-top: -1.1em;
  translate: -50%;
  color: var(--wait-ink);
  font: 700 0.6rem/1 var(--font-sans);
  white-space: nowrap;
}

.extra { top: anchor(top); left: anchor(center) }
.extra::before { content: attr(data-label) / "" }

/* An older browser can only have the labels inside the text. */
@supports not (anchor-name: --cost) {
  .extra { display: none }
  .costly { position: relative }
  .costly::before { content: attr(data-extra) / ""; top: 0; left: 50% }
}

.specimen .missing { padding: 0 0.1em; border-radius: 0.2em; background: var(--harm-ink); color: var(--sheet) }

.accidents { display: flex; flex-wrap: wrap; align-items: baseline; gap: 0.4rem 0.7rem; padding-top: 0.7rem; border-top: 1px solid var(--border) }
.accidents h3 { font-size: 1rem }
.accidents ul { display: flex; flex-basis: 100%; flex-wrap: wrap; gap: 0.4rem; margin: 0; padding: 0; list-style: none }
.accidents li { margin: 0; padding: 0.15rem 0.65rem; border-radius: var(--radius); background: var(--harm-tint); font: 1.1rem/1.5 var(--font-heading); overflow-wrap: anywhere }
.accidents li b { color: var(--harm-ink) }

.missing-letters {
  display: flex;
  flex-wrap: wrap;
  align-items: center;
  justify-content: space-between;
  gap: 0.5rem;
  padding: 0.45rem 0.75rem;
  border-radius: var(--radius);
  background: var(--harm-tint);
}

.missing-letters b { color: var(--harm-ink); font-size: 1.15rem; word-spacing: 0.3em }

@media (max-width: 32rem) {
  .panel { padding-inline: 0.7rem }
}
