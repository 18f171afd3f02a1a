@import "stet/look";

/* The look of a club's minute book: oxblood on warm paper, with the rules set in a serif. */
@palette { color: #8a2b32; gray: warm }

:root {
  --font-serif: "Iowan Old Style", Charter, "Palatino Linotype", Georgia, serif;
  --font-heading: var(--font-serif);
  --font-size: 15px;
  --radius: 8px;
  --paper: light-dark(#faf6ef, #12100e);
  --in-force: light-dark(#24683f, #7cc99a);
  --coming: light-dark(#925a06, #e8b562);
}

html, body { background: var(--paper) }
main { overflow-wrap: anywhere }
.shell > main { max-width: 70rem }

/* The look spaces an article as prose, but these are cards that set their own gaps. */
article.card > :not(dialog), article.card p { margin-block: 0 }
article.card form { max-width: none }

.reading { width: 100%; max-width: 46rem; margin-inline: auto; gap: 1.25rem }
.with-sidebar { display: grid; grid-template-columns: minmax(0, 1fr) 19rem; gap: 2.5rem; align-items: start }
@media (max-width: 56rem) { .with-sidebar { grid-template-columns: minmax(0, 1fr) } }
.back { display: inline-flex; align-items: center; gap: .35rem; width: fit-content; font-size: .875rem; text-decoration: none }
.actions { display: flex; flex-wrap: wrap; align-items: start; justify-content: end; gap: .25rem }
.inset { display: grid; gap: .25rem; padding: .75rem 1rem; border-radius: var(--radius); background: var(--muted) }
.post-body { white-space: pre-wrap; line-height: 1.55 }
.quoted-post { max-height: 10rem; overflow: auto }
.two-lines { display: grid; padding-block: .25rem }
.two-lines a:not(:hover) { color: inherit; text-decoration: none }
.two-lines small { font-weight: 400; color: var(--muted-foreground) }
dialog.roomy { width: 40rem; max-width: calc(100vw - 1.5rem) }
.brand { flex-shrink: 1; min-width: 0; font-family: var(--font-serif); font-size: 1.1rem }
.brand span, .own-name { overflow: hidden; text-overflow: ellipsis; white-space: nowrap }
.own-name { max-width: 10rem }
@media (max-width: 64rem) { .own-name { display: none } }

/* On a phone that's held sideways, a moderator's links would push the account menu off the bar. */
@media (48rem < width <= 64rem) { .shell nav.crowded svg { display: none } }

/* Signing in */
.lobby { max-width: 28rem }
.lobby > hgroup { display: grid; justify-items: center; gap: .5rem; margin-top: 4vh; text-align: center }
.lobby .wordmark { font: 600 1.75rem var(--font-serif); color: var(--foreground) }
.lobby h1 { font-size: 1.25rem }
.sign-in button { width: 100% }
.signed-out { visibility: hidden }
.sign-in-again { width: 26rem; border: 0; background: none; box-shadow: none }
.sign-in-again[open] { display: grid; gap: 1rem }
.sign-in-again > .row { order: -1 }
.sign-in-again::backdrop { background: var(--paper) }
fieldset[name=code] { display: contents }

/* A rule's number, wherever the rule is shown */
.seal, .rule-number {
  display: inline-grid; place-items: center; flex: none;
  min-width: 2.1em; height: 2.1em; border-radius: 50%;
  font: 600 1.05rem/1 var(--font-serif); font-variant-numeric: lining-nums;
}
.seal { font-size: 1.6rem; background: var(--primary); color: var(--primary-foreground) }
.rule-number { border: 1.5px solid currentColor; color: var(--primary-text) }

/* A rule's wording */
.wording { font: 1.1rem/1.45 var(--font-serif); white-space: pre-line }

/* A rule is a sentence or two, so diff_view's count of changed paragraphs says nothing. */
.marked > :first-child { display: none }

.cited-rule { display: grid; grid-template-columns: auto 1fr; gap: .15rem .85rem; text-align: start }
.cited-rule > .rule-number { grid-row: span 3 }
.newer-rules .cited-rule { margin-top: .5rem }
.rule-choices { display: grid; gap: .5rem }
.rule-choices label {
  display: flex; align-items: center; gap: .85rem; width: auto; padding: .65rem .85rem;
  border: 1px solid var(--border); border-radius: var(--radius); cursor: pointer;
}
.rule-choices label:has(:checked) { border-color: var(--primary-text); background: color-mix(in srgb, var(--primary) 6%, transparent) }
