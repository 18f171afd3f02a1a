.coming-changes { display: grid; gap: .75rem; scroll-margin-top: 5rem }
h2 { display: flex; align-items: center; gap: .5rem; font-size: 1rem }
.change {
  margin: 0; display: grid; gap: .35rem; padding: 1rem;
  background: color-mix(in srgb, #f5b740 9%, var(--card));
  border-color: color-mix(in srgb, var(--coming) 30%, transparent);
}
.starts { font-size: .8rem; font-weight: 600; color: var(--coming) }
h3 { font-size: .95rem }
h3 a { color: inherit; text-decoration: none }
h3 a:hover { text-decoration: underline }
@media (width > 56rem) { .pointer { display: none } }
