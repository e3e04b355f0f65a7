.map { margin: 0; overflow: hidden; border: 1px solid var(--border); border-radius: 14px; background: var(--land) }

/* The padding is for the buttons that zoom. */
svg { display: block; width: 100%; padding-bottom: 2.25rem; user-select: none }
text { text-anchor: middle; fill: var(--foreground) }

/* A dry street differs by more than its color: its buildings are filled, and its main is dashed. */
.wet { --line: var(--water); --fill: var(--card); --edge: light-dark(#8493a1, #6b7a88); --ink: var(--foreground) }
.dry { --line: var(--dry); --fill: #f9a03f; --edge: #7c3a00; --ink: #1c1005 }
.others { --line: var(--other-crew); --fill: #cbb8f5; --edge: #53349c; --ink: #1c1005 }
.unsigned { --line: var(--alarm); --fill: #c81e2c; --edge: #6d0a12; --ink: white }

.road { fill: none; stroke: var(--card); stroke-width: 26; stroke-linecap: round; stroke-linejoin: round }
.pipe { fill: none; stroke: var(--line); stroke-width: 8; stroke-linejoin: round }
.street:not(.wet) .pipe { stroke-dasharray: 12 8 }
.street-name { font-size: 21px; font-weight: 600 }
.walls { fill: var(--fill); stroke: var(--edge); stroke-width: 2; stroke-linejoin: round; transition: fill .25s }
.place text { fill: var(--ink) }
.place .kind { font-size: 16px; font-weight: 800; text-transform: uppercase }
.place .name { font-size: 12.5px }
.plate { fill: #ffd92e; stroke: #3d3300; stroke-width: 2 }
.place.hydrant text { fill: #111; font-size: 20px; font-weight: 800 }
.street:not(.wet) .plate { fill: #111; stroke: var(--fill); stroke-width: 4 }
.street:not(.wet) .hydrant text { fill: #ffd92e }

.river { fill: none; stroke: light-dark(#cbe4f5, #16344b); stroke-width: 46 }
.river-name { font-size: 18px; font-style: italic; fill: light-dark(#2d6288, #8fbfe0) }
.bridge { fill: light-dark(#cfc8b8, #4a4a44) }
.source rect { fill: var(--water) }
.source path { fill: none; stroke: white; stroke-width: 4; stroke-linecap: round }

.wheel { fill: var(--card); stroke: var(--water); stroke-width: 5 }
.valve text { font-size: 21px; font-weight: 800; letter-spacing: -.04em }
.valve.held .wheel { fill: #6b46c1; stroke: #cbb8f5 }
.valve.shut .wheel { fill: #111; stroke: #f9a03f; stroke-width: 8 }
.valve.shut.held .wheel { stroke: var(--alarm) }
.valve.shut text, .valve.held text { fill: white }
.fault-sign { fill: #ffd92e; stroke: #111; stroke-width: 5; stroke-linecap: round; stroke-linejoin: round }
.target { fill: transparent; cursor: pointer; outline: none; -webkit-tap-highlight-color: transparent }
.target:focus-visible { stroke: var(--ring); stroke-width: 5 }
@media (hover: hover) { .target:hover { fill: color-mix(in srgb, var(--water) 15%, transparent) } }

figcaption { display: flex; flex-wrap: wrap; gap: .25rem .9rem; margin: 0; padding: .6rem .8rem; border-top: 1px solid var(--border); background: var(--card); font-size: .8rem }
.key { display: inline-flex; align-items: center; gap: .35rem }
.key::before { content: ""; box-sizing: border-box; width: .9rem; height: .9rem; border: 1.5px solid var(--edge); border-radius: 3px; background: var(--fill) }
.key.shut::before { border: 3px solid #f9a03f; border-radius: 50%; background: #111 }
.key.hydrant { --fill: #ffd92e; --edge: #3d3300 }
.key.faulty::before { content: "!"; width: 1.1rem; height: 1rem; border: 0; background: #ffd92e; color: #111; font-weight: 800; line-height: 1.15rem; text-align: center; clip-path: polygon(50% 0, 100% 100%, 0 100%) }
