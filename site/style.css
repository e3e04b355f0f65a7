@import "stet/look";
@import "./street.css";

@palette { color: #0b5fa5 }

:root {
  --font-size: 16px;
  --land: light-dark(#f0f2ea, #141b20);
  --water: light-dark(#1673c4, #4aa3ef);
  --dry: light-dark(#c25a00, #f9a03f);
  --other-crew: light-dark(#6b46c1, #b39bf0);
  --alarm: light-dark(#c81e2c, #ff6672);
}

.detail { display: block; color: var(--muted-foreground); font-weight: 400 }
.whoami { color: inherit; text-decoration: none; text-align: end; line-height: 1.2 }
.wordmark { display: flex; align-items: center; gap: .4rem; color: var(--primary-text); font-weight: 600 }
.invite { max-width: 30rem }

/* These are for gloved hands. */
.big { width: 100%; min-height: 3.75rem; font-size: 1.15rem; font-weight: 600; white-space: normal }

.beside-map { display: grid; grid-template-columns: minmax(0, 1fr); gap: 1.25rem; align-items: start }
@media (min-width: 56rem) {
  .beside-map { grid-template-columns: minmax(0, 32rem) minmax(0, 1fr); column-gap: 2rem }

  /* On a phone, what there is to decide comes before the diagram. */
  .map-last { grid-template-rows: auto 1fr }
  .map-last > :nth-child(2) { grid-area: 1 / 1 / 3 }
}

.alert { max-width: none; overflow-wrap: anywhere }
blockquote { padding: .1rem .75rem; border-inline-start: 3px solid var(--water); color: inherit; overflow-wrap: anywhere; white-space: pre-line }
.badge.at-work { background: #f9a03f; color: #1c1005 }
header > .job-status { padding: .4rem .8rem; font-size: 1rem }
.pair { display: grid; grid-auto-columns: 1fr; grid-auto-flow: column; gap: .6rem }

.card.stack { --gap: .6rem }
.card h2 { margin: 0; font-size: 1.05rem }
.tally { display: flex; flex-wrap: wrap; gap: .4rem; margin: 0; padding: 0; list-style: none }
.tally li { margin: 0; padding: .25rem .6rem; border-radius: 8px; background: color-mix(in srgb, #f9a03f 22%, transparent) }

.sign-in { width: 100%; max-width: 24rem; margin-inline: auto }
.sign-in h1 { font-size: 1.5rem }
.sign-in button { width: 100%; min-height: 3rem }
.signed-out { visibility: hidden }
.sign-in-again { width: 26rem; border: 0; background: none; box-shadow: none }
.sign-in-again[open] { display: grid; gap: 1rem }
.sign-in-again > .row { order: -1 }
.sign-in-again::backdrop { background: var(--background) }
fieldset[name=code] { display: contents }
