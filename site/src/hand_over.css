/* A long list scrolls by itself, so that the buttons under it stay in view. */
.technicians { display: grid; grid-auto-rows: max-content; gap: .6rem; max-height: 48dvh; margin: -3px; padding: 3px; overflow-y: auto }
button { overflow-wrap: anywhere }
.technicians [aria-pressed=true] { border-color: transparent; background: var(--foreground); color: var(--background) }
