/* The choices down the side, and the small keys and signs that they show. */
.methods { display: grid; grid-template-columns: repeat(auto-fit, minmax(min(19rem, 100%), 1fr)); gap: 0.4rem }

.method {
  display: grid;
  grid-template-columns: auto 1fr;
  gap: 0.2rem 0.55rem;
  align-items: start;
  padding: 0.4rem 0.7rem;
  border: 1px solid var(--border);
  border-radius: var(--radius);
  background: var(--sheet);
  cursor: pointer;
}

.method:hover { border-color: var(--primary) }
.method:has(:checked) { border-color: var(--primary); box-shadow: 0 0 0 1px var(--primary) }
.method input { margin: 0.15rem 0 0 }
.method-title { display: flex; flex-wrap: wrap; align-items: baseline; justify-content: space-between; gap: 0.1rem 0.5rem }
.method-title strong { font-size: 0.9rem }
.about { grid-area: 1 / 2; display: grid; gap: 0.1rem; font-size: 0.8rem; font-weight: 400; line-height: 1.45 }
.example b { color: var(--new-ink); font-size: 1.05rem; line-height: 1 }
.figures, .disturbs { color: var(--muted-foreground) }
.all-clear { color: var(--new-ink) }
.footnote { margin: 0; color: var(--muted-foreground); font-size: 0.8rem }
.harm { color: var(--harm-ink); font-weight: 600 }

.stroke { white-space: nowrap }
.joiner { color: var(--muted-foreground); font-size: 0.85em }

.strokes kbd, .sign {
  display: inline-block;
  min-width: 1.5em;
  padding: 0 0.3em;
  border-radius: 0.3em;
  font: 1em/1.35 var(--font-keys);
  text-align: center;
}

.strokes kbd { border: 1px solid var(--input); border-bottom-width: 2px; background: var(--key-face); color: var(--foreground) }
.sign { min-width: 1.25em; padding: 0 0.15em; background: var(--harm-tint); color: var(--harm-ink); font-weight: 700 }

.letters { display: flex; flex-wrap: wrap; gap: 0.25rem }

.letter {
  display: grid;
  place-items: center;
  width: 1.85rem;
  height: 1.85rem;
  border: 1px dashed var(--input);
  border-radius: 0.4rem;
  color: var(--muted-foreground);
  font: 1rem/1 var(--font-keys);
}

.letter[aria-pressed="true"] { border: 1px solid var(--new-ink); background: var(--new-tint); color: var(--new-ink); font-weight: 700 }
.letter[aria-pressed="false"] { text-decoration: line-through }
.letter.known { border: 1px solid var(--border); background: var(--sheet); color: var(--foreground) }
