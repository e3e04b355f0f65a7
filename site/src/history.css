.history { display: grid; gap: .5rem; margin: 0; padding: 0; font-size: .9rem; list-style: none }
li { display: flex; flex-wrap: wrap; gap: 0 .75rem; margin: 0 }
time { flex: 0 0 8.5rem; color: var(--muted-foreground); font-variant-numeric: tabular-nums }
span { flex: 1 1 14rem; overflow-wrap: anywhere }
