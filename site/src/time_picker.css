.presets { display: grid; grid-template-columns: repeat(3, 1fr); gap: .5rem }
.stepper { display: grid; grid-template-columns: 2.6rem 3.5rem minmax(0, 1fr) 3.5rem; gap: .4rem; align-items: center }
.stepper > span { color: var(--muted-foreground) }
button, input { min-height: 3.5rem; font-size: 1.05rem }
input, output { width: 100%; min-width: 0; padding-inline: .3rem; font-size: 1.05rem; font-weight: 600; text-align: center }
