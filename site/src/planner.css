.selection { display: flex; align-items: center; gap: .75rem; height: 3.5rem; margin-bottom: .5rem }
.selection p { flex: 1; min-width: 0; margin: 0; font-size: 1.1rem; white-space: nowrap }
.selection small { overflow-x: auto }
.selection button { min-height: 3rem }
.desks { display: flex; flex-wrap: wrap; gap: .4rem; margin: 0; padding: 0 }
.desks li { margin: 0; font-size: .9rem }
