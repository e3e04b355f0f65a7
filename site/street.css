/* The screen that's read in the street is black on white whatever the device prefers, with nothing gray or small. */
.in-the-street { display: flex; flex-direction: column; gap: .75rem; box-sizing: border-box; min-height: 100dvh; padding: .75rem max(1rem, 50% - 17rem) 1.25rem; background: white; color: black }
.in-the-street header { display: flex; align-items: center; justify-content: space-between; gap: .75rem }
.in-the-street main { display: flex; flex: 1; flex-direction: column; gap: .75rem }
.current-step:not([hidden]) { display: contents }
.in-the-street :is(button, .button) { min-height: 3.5rem; border: 2px solid black; border-radius: 14px; background: white; color: black; font-size: 1.25rem; font-weight: 700; white-space: normal; touch-action: manipulation }
.in-the-street header .button { flex: none }
.in-the-street .confirm-step { min-height: 6.5rem; border: 0; background: #06305a; color: white; font-size: 2.25rem; line-height: 1.1; transition: opacity .3s }
.in-the-street .confirm-step.several { min-height: 4.5rem; font-size: 1.4rem }

.deadline { margin: 0; font-size: 1.15rem; line-height: 1.25; text-align: end }
.deadline strong { display: block }

.valve-strip { display: flex; flex-wrap: wrap; gap: .4rem; margin: 0; padding: 0; list-style: none }
.valve-strip li { flex: 1; margin: 0; padding: .35rem .4rem; border-bottom: 4px solid black; font-size: 1.1rem; text-align: center; white-space: nowrap }
.valve-strip .shut { background: black; color: white }
.valve-strip .faulty { background: #ffd92e }

.step { display: grid; flex: 1; gap: 1rem; align-content: center; text-align: center }
.step h1 { margin: 0; font-size: 2.75rem; line-height: 1.05; overflow-wrap: anywhere }
.step h1 strong { display: block; font-size: min(8.5rem, 17dvh); font-weight: 800; line-height: 1 }
.step p { margin: 0; font-size: 1.6rem; line-height: 1.25; text-wrap: balance }
.step small { display: block; margin-top: .25rem; color: black; font-size: 1.25rem }

.in-the-street .turner-warning { margin: 0; padding: .75rem 1rem; border-radius: 14px; background: #ffd92e; font-size: 2rem; line-height: 1.1; text-align: center }
.in-the-street .turner-warning:only-child { margin-block: auto; font-size: 2.75rem }
.in-the-street .caution { margin: 0; padding: .6rem 1rem; border-radius: 14px; background: #ffd92e; font-size: 1.4rem; font-weight: 700; line-height: 1.2; text-align: center; overflow-wrap: anywhere }
.in-the-street .witness :is(label, input) { align-items: center; font-size: 1.25rem; font-weight: 600 }
.in-the-street .witness input { border: 2px solid black }
.in-the-street .witness input[type=checkbox] { width: 2rem; height: 2rem }
.in-the-street .witness button { width: 100% }

.late { padding: .4rem .6rem; border-radius: 8px; background: #ffd92e }
.asking { display: flex; flex-wrap: wrap; gap: .6rem }
.asking:empty { display: none }
.asking > :is(button, .button), .in-the-street .pair > button { flex: 1; padding-inline: .5rem; line-height: 1.1; text-align: center }
.ends { display: grid; grid-template-columns: 1fr 1fr; gap: .6rem }
.extension { order: -1; width: 100%; margin: 0; font-size: 1.2rem; font-weight: 600; text-align: center; overflow-wrap: anywhere }
.street-sheet { display: grid; gap: .75rem; max-width: 34rem; margin-inline: auto; font-size: 1.25rem }
.street-sheet h2 { font-size: 1.75rem }
.street-sheet > * { margin: 0 }
