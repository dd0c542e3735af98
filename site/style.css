@import "stet/look";

/* Ballpoint blue, on the warm gray of cardboard. */
@palette { color: #2450a8; gray: warm }

:root { --radius: 0.625rem }

.brand svg { color: var(--primary-text) }
.me { color: inherit; text-decoration: none; flex-wrap: nowrap; --gap: 0.5rem }
.short-form { max-width: 28rem }

.doorstep { max-width: 27rem; padding-top: 10vh }
.doorstep .brand { display: flex; align-items: center; gap: 0.6rem; font-size: 1.6rem; font-weight: 700; color: inherit; text-decoration: none }
.doorstep .brand svg { width: 2.25rem; height: 2.25rem }

.sign-in { width: 100% }
.signed-out { visibility: hidden }
.sign-in-again { width: 26rem; border: 0; background: none; box-shadow: none }
.sign-in-again[open] { display: grid; gap: 1rem }
.sign-in-again > .row { order: -1 }
.sign-in-again::backdrop { background: var(--background) }
fieldset[name=code] { display: contents }
