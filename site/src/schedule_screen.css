.day { min-width: 6.5rem; text-align: center }
.timeline { display: grid; gap: .4rem 1rem; align-items: center }
.timeline > p { grid-column: 1 / -1; margin: 1rem; text-align: center }
.hours { display: grid; grid-column: -2; grid-template-columns: repeat(4, 1fr); color: var(--muted-foreground); font-size: .8rem }
.who { line-height: 1.3 }
.who a { font-weight: 600 }
.track { position: relative; height: 2rem; border-radius: 4px; background: linear-gradient(to right, var(--border) 1px, transparent 0) 0 0 / calc(100% / 24) 100%, var(--muted) }
.bar { position: absolute; inset-block: 3px; min-width: 3px; border-radius: 5px; background: var(--muted-foreground) }
.is-primary { border: 2px dashed var(--water); background: var(--card) }
.is-success { background: #239150 }
.is-at-work, .is-warning { background: #f9a03f }
.is-danger { border: 2px dashed var(--alarm); background: var(--card) }
.endless { border: 0; background: linear-gradient(to right, var(--alarm), transparent) }
@media (min-width: 48rem) { .timeline { grid-template-columns: 19rem 1fr } }
