/* The practice box, and the coach's line under it. */
.practice-box {
  min-height: 7.5rem;
  max-height: 12rem;
  padding: 0.55rem 0.9rem;
  overflow-y: auto;
  border: 1px solid var(--input);
  border-radius: var(--radius);
  font: 1.35rem/1.6 var(--font-heading);
  white-space: pre-wrap;
  overflow-wrap: anywhere;
  cursor: text;
}

.practice-box:focus { outline: 2px solid var(--primary); outline-offset: -1px }
.practice-frame { position: relative }
.practice-box:focus + .nudge { display: none }

.nudge {
  position: absolute;
  inset: auto 0.75rem -0.7rem auto;
  padding: 0.1rem 0.65rem;
  border-radius: 1rem;
  background: var(--primary);
  color: var(--primary-foreground);
  font-size: 0.8rem;
  pointer-events: none;
}

.to-come { color: var(--muted-foreground) }
.typed { color: var(--new-ink) }
.mistyped { border-radius: 0.2em; background: var(--harm-tint); color: var(--harm-ink); text-decoration: underline }
.waiting { padding: 0 0.2em; border-radius: 0.2em; background: var(--wait-tint); color: var(--wait-ink); font-weight: 700 }
.caret { margin-inline: -1px; border-inline-start: 2px solid transparent; scroll-margin: 1rem }
.practice-box:focus .caret { border-color: var(--primary) }

.coach { min-height: 1.9rem; font-size: 1.1rem }
.coach .muted { font-size: 0.9rem }

/* This lets the drawn keys and the caret fit on most phones' screens together. */
@media (max-width: 32rem) {
  .practice-box { max-height: 7.5rem }
}
