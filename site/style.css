@import "stet/look";

@palette { color: #0b5fa5 }

.detail { display: block; color: var(--muted-foreground); font-weight: 400 }
.whoami { color: inherit; text-decoration: none; text-align: end; line-height: 1.2 }
.wordmark { display: flex; align-items: center; gap: .4rem; color: var(--primary-text); font-weight: 600 }
.invite { max-width: 30rem }

.sign-in { width: 100%; max-width: 24rem; margin-inline: auto }
.signed-out { visibility: hidden }
.sign-in-again { width: 26rem; border: 0; background: none; box-shadow: none }
.sign-in-again[open] { display: grid; gap: 1rem }
.sign-in-again > .row { order: -1 }
.sign-in-again::backdrop { background: var(--background) }
fieldset[name=code] { display: contents }
