@import "stet/look";

@palette { color: #0b5fa5 }

:root {
  --font-size: 16px;
  --land: light-dark(#f0f2ea, #141b20);
  --water: light-dark(#1673c4, #4aa3ef);
  --dry: light-dark(#c25a00, #f9a03f);
  --other-crew: light-dark(#6b46c1, #b39bf0);
  --alarm: light-dark(#c81e2c, #ff6672);
}

.detail { display: block; color: var(--muted-foreground); font-weight: 400 }
.whoami { color: inherit; text-decoration: none; text-align: end; line-height: 1.2 }
.wordmark { display: flex; align-items: center; gap: .4rem; color: var(--primary-text); font-weight: 600 }
.invite { max-width: 30rem }

.sign-in { width: 100%; max-width: 24rem; margin-inline: auto }
.signed-out { visibility: hidden }
.sign-in-again { width: 26rem; border: 0; background: none; box-shadow: none }
.sign-in-again[open] { display: grid; gap: 1rem }
.sign-in-again > .row { order: -1 }
.sign-in-again::backdrop { background: var(--background) }
fieldset[name=code] { display: contents }
