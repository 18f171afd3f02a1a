.rule { display: grid; gap: 1rem; scroll-margin-top: 5rem }
.rule > header { display: flex; flex-wrap: wrap; align-items: center; gap: .75rem }
h2 { flex: 1 1 8rem; font: 600 1.35rem var(--font-serif) }
ol { margin: 0; padding: 0; list-style: none }
small { color: var(--muted-foreground) }

.version {
  --tone: var(--muted-foreground);
  position: relative; display: grid; grid-template-columns: 13rem 1fr 11rem; gap: .5rem 1.5rem;
  padding-inline-start: 2.95rem;
}
.version:not(:last-child) { padding-bottom: 1.25rem }
.current:not(.repeal) { --tone: var(--in-force) }
.coming { --tone: var(--coming) }
.past .what { color: var(--muted-foreground) }

/* The timeline is a dot for each version, and a line down to the one before it. */
.version::before {
  content: ""; position: absolute; inset-inline-start: calc(1.1rem - 6px); top: .3rem;
  width: 12px; height: 12px; border: 2px solid var(--tone); border-radius: 50%;
}
.current::before { background: var(--tone) }
.version:not(:last-child)::after {
  content: ""; position: absolute; inset-inline-start: calc(1.1rem - 1px); top: 1.3rem; bottom: 0;
  border-inline-start: 2px solid var(--border);
}
.version.coming::after { border-inline-start-style: dashed }

.when, .what, .tally { display: grid; align-content: start; gap: .1rem }
.when, .tally { font-size: .875rem }
.when strong { color: var(--tone) }

.tally .muted { font-weight: 400 }
.bar { max-width: 11rem; margin-block: .15rem; border-radius: 3px; background: var(--muted) }
.bar > div { min-width: 6px; height: 6px; border-radius: 3px; background: var(--primary-text) }

@media (max-width: 56rem) {
  .version { grid-template-columns: 1fr }
  .version :global(.actions) { justify-content: start }
}
