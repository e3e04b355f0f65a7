.job-list { display: flex; flex-direction: column; gap: .6rem; margin-bottom: .5rem }
h2 { margin: 0; font-size: 1.15rem }
h3 { margin: 0; font-size: 1.05rem }
h3 a { color: inherit; text-decoration-color: var(--border) }
article.card { height: auto; margin: 0; padding: .9rem 1rem }
article p { margin: 0 }
article .row { --gap: .25rem .5rem }
article .button { width: 100%; min-height: 3.25rem; background: color-mix(in srgb, var(--primary) 13%, transparent); color: var(--primary-text); font-weight: 600 }

.figures { display: grid; grid-template-columns: repeat(3, 1fr); gap: .5rem; margin: 0 }
.figures dt { color: var(--muted-foreground); font-size: .85rem; font-weight: 400 }
.figures dd { margin: 0; font-size: 1.9rem; font-weight: 700; line-height: 1.15 }

.turner-warning { display: block; padding: .75rem 1rem; border-radius: 14px; background: #ffd92e; color: black; font-size: 1.5rem; font-weight: 700; line-height: 1.2; text-decoration: none }
