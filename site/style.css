@import "stet/look";

/* Ballpoint blue, on the warm gray of cardboard. */
@palette { color: #2450a8; gray: warm }

:root {
  --radius: 0.625rem;
  --cardboard: light-dark(#cf9f62, #b3854c);
  --tape: light-dark(#ebd0a6, #dab887);
  --board: light-dark(#6f5b48, #85725f);
  --primary-wash: color-mix(in oklab, var(--primary) 14%, var(--card));
}

/* Headings show what people typed, which may be one long word, such as a link. */
hgroup, h2, h3 { overflow-wrap: anywhere }

.me { color: inherit; text-decoration: none; flex-wrap: nowrap; --gap: 0.5rem }
.short-form { max-width: 28rem }
.orders { --column-width: 24rem; align-items: start }
.finding { padding: 1rem; overflow-wrap: anywhere }
.advice { flex-wrap: nowrap }
.advice button { flex: none }
.place, .verdict, .orders > .stack { gap: 0.6rem; padding-top: 0.75rem }
.newcomer { padding-block: 0.75rem; overflow-wrap: anywhere }
.empty > .row { justify-content: center; margin-top: 0.75rem }
.struck { display: grid }
.search { flex: 0 1 18rem }
.supply-form { width: 34rem }
.field-pair { display: grid; grid-template-columns: repeat(auto-fit, minmax(12rem, 1fr)); gap: 1rem }
.tiles { display: grid; grid-template-columns: repeat(auto-fill, minmax(min(100%, 19rem), 1fr)); gap: 1rem; margin: 0; padding: 0; list-style: none }

/* On a phone, toasts have to clear the nav at the bottom. */
@media (width < 40rem) {
  .search { flex-grow: 1 }
  .toasts { --toasts-inset: auto 1rem 4.5rem auto }
}

.doorstep { max-width: 27rem; padding-top: 10vh }
.doorstep .brand { display: flex; align-items: center; gap: 0.6rem; font-size: 1.6rem; font-weight: 700; color: inherit; text-decoration: none }
.doorstep .brand svg { width: 2.25rem; height: 2.25rem; color: var(--primary-text) }

.sign-in { width: 100% }
.signed-out { visibility: hidden }
.sign-in-again { width: 26rem; border: 0; background: none; box-shadow: none }
.sign-in-again[open] { display: grid; gap: 1rem }
.sign-in-again > .row { order: -1 }
.sign-in-again::backdrop { background: var(--background) }
fieldset[name=code] { display: contents }
