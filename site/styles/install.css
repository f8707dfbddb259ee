/* The Install tab. */
.layout-name { margin-block: 0; font: 700 1.25rem/1.3 var(--font-heading) }
.download { display: flex; flex-wrap: wrap; align-items: center; gap: 0.3rem 0.75rem }
.file-name { overflow-wrap: anywhere }

.notice { padding: 0.45rem 0.75rem; border-radius: var(--radius); background: var(--wait-tint) }
.notice.harmful { background: var(--harm-tint) }
.refusal { display: grid; gap: 0.5rem }
.refusal h3 { font-size: 1rem }
.characters { color: var(--harm-ink); font: 700 1.15rem/1.5 var(--font-keys); word-spacing: 0.2em }
.refusal .characters { display: block; text-align: left }

.instructions { display: grid; gap: 0.3rem; padding-top: 0.6rem; border-top: 1px solid var(--border) }
.instructions h3 { font-size: 1rem }
.instructions ol { margin: 0; padding-inline-start: 1.4rem }
.instructions li { margin: 0.15rem 0 }
.instructions b { font-weight: 600 }
