.founding-rule { display: grid; grid-template-columns: auto 1fr auto; gap: .75rem; align-items: start }
.founding-rule input { font-weight: 600 }
.founding-rule .stack { gap: .5rem }
