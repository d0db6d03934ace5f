@import "stet/look";

/* The blue of an official stamp, on warm paper. */
@palette { color: #23477d; gray: warm }

:root { --radius: 0.5rem }

/* ## The frame */
.me { display: flex; align-items: center; gap: 0.5rem; color: inherit; text-decoration: none; line-height: 1.2 }
.me small { display: block; color: var(--muted-foreground) }

/* ## Forms */
.form-card { max-width: 44rem }
.field-grid { display: grid; grid-template-columns: repeat(auto-fill, minmax(min(15rem, 100%), 1fr)); gap: 1rem; align-items: start }
.hint { display: block; margin-top: 0.25rem; color: var(--muted-foreground) }

/* ## Signing in */
.sign-in { width: 100%; max-width: 24rem; margin-inline: auto }
.signed-out { visibility: hidden }
.sign-in-again { width: 26rem; border: 0; background: none; box-shadow: none }
.sign-in-again[open] { display: grid; gap: 1rem }
.sign-in-again > .row { order: -1 }
.sign-in-again::backdrop { background: var(--background) }
fieldset[name=code] { display: contents }
