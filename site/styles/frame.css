/* The page's frame: the masthead, the choices down the side, and the workbench. */
html, body { background: var(--desk) }

/* A scroll bar that came as the practice box grew would push the drawn keys aside. */
@media screen {
  html { scrollbar-gutter: stable }
}

.app {
  display: grid;
  grid-template-columns: 21rem minmax(0, 1fr);
  gap: 1.1rem 2rem;
  align-items: start;
  max-width: 84rem;
  margin: 0 auto;
  padding: 1.1rem 1.75rem 3rem;
}

.masthead { grid-column: 1 / -1; display: flex; flex-wrap: wrap; align-items: center; gap: 0.6rem 0.9rem }
.masthead hgroup { flex: 1 1 14rem; margin: 0 }
.masthead h1 { margin: 0; font-size: 1.6rem; line-height: 1.15 }
.masthead p { margin: 0; color: var(--muted-foreground) }

.logo {
  display: grid;
  place-items: center;
  width: 2.9rem;
  height: 2.7rem;
  border-radius: 0.6rem;
  background: var(--new-tint);
  box-shadow: 0 3px 0 var(--new-ink);
  color: var(--new-ink);
  font: 600 1.8rem/1 var(--font-heading);
}

.steps { display: grid; gap: 1rem; counter-reset: step }
.step { display: grid; gap: 0.5rem; align-content: start; min-width: 0 }
.step select { width: 100% }
.step h2 { display: flex; align-items: center; gap: 0.5rem; margin: 0; font-size: 1.05rem }
.step h2 label { font: inherit }

.step h2::before {
  counter-increment: step;
  content: counter(step);
  display: grid;
  place-items: center;
  width: 1.35rem;
  height: 1.35rem;
  border-radius: 50%;
  background: var(--foreground);
  color: var(--desk);
  font: 600 0.75rem/1 var(--font-sans);
}

.workbench { display: grid; grid-template-columns: minmax(0, 1fr); gap: 0.75rem; align-content: start; container-type: inline-size }

@media (max-width: 62rem) {
  .app { grid-template-columns: minmax(0, 1fr); padding: 1rem 0.75rem 2rem }
  .steps { grid-template-columns: repeat(auto-fit, minmax(min(18rem, 100%), 1fr)) }
  .step:last-child { grid-column: 1 / -1 }
}
