.passages { display: grid; grid-template-columns: repeat(auto-fit, minmax(min(24rem, 100%), 1fr)); gap: 0.75rem }

.passages p { font: 1.05rem/1.5 var(--font-heading) }
.passages [lang="he"] { color: var(--primary-text); font: 1.25rem/1.6 var(--font-hebrew) }
.passages .gloss { margin-top: auto; color: var(--muted-foreground); font: 0.85rem/1.5 var(--font-sans) }

.credits { max-width: 60rem; color: var(--muted-foreground); font-size: 0.85rem }
