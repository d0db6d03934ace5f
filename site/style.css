@import "stet/look";

/* The blue of an official stamp, on warm paper. */
@palette { color: #23477d; gray: warm }

:root {
  --radius: 0.5rem;

  /* Amber is always the trader's delay, blue an office's, and green means free or free to go. */
  --trader: #f0a92e;
  --office: light-dark(#5b93d6, #4f86c9);
  --clear: light-dark(#7cc49a, #3f9467);
  --idle: light-dark(#cfcac2, #57534e);
  --trader-text: light-dark(#855000, #f5c066);
  --office-text: light-dark(#1f569b, #9cc3f2);
  --clear-text: light-dark(#1a6b41, #86d6a9);
}

/* ## The frame, under the stripes of a border post's barrier */
@media screen {
  body::before {
    content: "";
    display: block;
    height: 5px;
    background: repeating-linear-gradient(115deg, #c8372d 0 28px, #f6f1e7 28px 56px);
  }
}

@media print {
  .shell > header { display: none }
}

/* What people type may have no spaces to break at. The top bar has room for only one line of it. */
h1, h2, h3, p, li, dt, blockquote, .verdict { overflow-wrap: anywhere }
.one-line { max-width: min(24rem, 55vw); overflow: hidden; text-overflow: ellipsis; white-space: nowrap }

main > :is(.stats, .verdict) { margin-bottom: 2rem }
:is(.hold, .history, .verdict) p, .amount, .amount + p { margin-block: 0 }
.me { display: flex; align-items: center; gap: 0.5rem; color: inherit; text-decoration: none; line-height: 1.2 }
.me small { display: block; color: var(--muted-foreground) }

/* ## Forms */
.form-card { max-width: 44rem }
.field-grid { display: grid; grid-template-columns: repeat(auto-fill, minmax(min(15rem, 100%), 1fr)); gap: 1rem; align-items: start }
label [role=combobox] { width: 100% }
.hint { display: block; margin-top: 0.25rem; color: var(--muted-foreground) }

/* ## Whose delay it is. Each of these sets --tone for a fill, and --ink for text. */
.is-with_trader, .on-trader, .day-trader, .day-uncollected { --tone: var(--trader); --ink: var(--trader-text) }
.is-with_office, .is-with_both, .on-office, .day-office { --tone: var(--office); --ink: var(--office-text) }
.is-ready, .lifted, .day-free { --tone: var(--clear); --ink: var(--clear-text) }
.is-unseen, .is-left, .is-struck_out, .withdrawn, .day-unexamined, .day-withdrawn { --tone: var(--idle); --ink: var(--foreground) }
[class*="day-"] { background-color: var(--tone); print-color-adjust: exact }

/* Stripes tell an office's days apart without relying on color, and dots a withdrawn hold's. */
.day-office { background-image: repeating-linear-gradient(135deg, transparent 0 4px, #fff5 4px 6px) }
.day-withdrawn { background-image: radial-gradient(var(--muted-foreground) 1px, transparent 1.5px); background-size: 5px 5px }
.swatch { display: inline-block; width: 0.75rem; height: 0.75rem; margin-right: 0.5rem; border-radius: 3px; vertical-align: -1px }

.stamp {
  padding: 0 0.4rem;
  border: 1.5px solid;
  border-radius: 3px;
  font-size: 0.7rem;
  font-weight: 700;
  letter-spacing: 0.06em;
  text-transform: uppercase;
  white-space: nowrap;
}

.of-first { color: light-dark(#9c2f4f, #f29db5) }
.of-second { color: light-dark(#5a3fa8, #bfaef5); border-radius: 1rem }

.badge.toned { background: color-mix(in srgb, var(--tone) 22%, var(--card)); color: var(--ink) }

/* ## The register */
.stats dt + dd { color: var(--ink, inherit); font-size: clamp(1.25rem, 2.4vw, 1.85rem); overflow-wrap: anywhere }
.period > button { align-self: end }
.goods-cell { display: grid; min-width: 11rem; padding-block: 0.25rem; line-height: 1.3; overflow-wrap: anywhere }
.goods-cell a { font-weight: 600 }
.stance { display: inline-flex; align-items: center; gap: 0.35rem; color: var(--ink, var(--muted-foreground)); vertical-align: middle }

/* ## An officer's desk, and a trader's goods */
.count { margin-left: 0.5rem; color: var(--muted-foreground); font-weight: 400 }
.owed { display: grid; text-align: end }
.owed b { font-size: 1.1rem }
.own-goods > .row { flex-wrap: nowrap; align-items: start }
.own-goods .owed { flex: none }
.own-goods .verdict strong { font-size: 1em }
.own-goods .verdict { padding: 0; border: 0; background: none }

/* ## One consignment */
.sheet { display: grid; grid-template-columns: minmax(0, 1fr); gap: 2rem; align-items: start }
.sheet > div { gap: 2rem }
.sheet > .side-cards { gap: 1rem }
.sheet .stack > * { min-width: 0 }

@media (width >= 60rem) {
  .sheet { grid-template-columns: minmax(0, 1fr) 21rem; grid-template-rows: auto 1fr }
  .side-cards { grid-row: span 2 }
}

.verdict {
  display: flex;
  align-items: center;
  gap: 1rem;
  padding: 1rem 1.25rem;
  border: 1px solid var(--tone);
  border-radius: var(--radius);
  background: color-mix(in srgb, var(--tone) 14%, var(--card));
}

.verdict > svg { flex: none; width: 1.75rem; height: 1.75rem; color: var(--ink) }
.verdict strong { color: var(--ink); font-size: 1.1rem }

.hold {
  display: flex;
  flex-wrap: wrap;
  align-items: center;
  gap: 0.75rem 1rem;
  padding: 0.85rem 1rem;
  border: 1px solid var(--border);
  border-left: 4px solid var(--tone);
  border-radius: var(--radius);
  background: var(--card);
}

.hold > div { margin: 0 }
.hold-text { flex: 1 1 16rem; display: grid; gap: 0.2rem }
.hold-state { color: var(--ink); font-size: 0.9rem }
.hold p.answer { margin-top: 0.25rem; padding: 0.4rem 0.6rem; border-radius: 4px; background: var(--muted) }
.note, blockquote { white-space: pre-line }

.amount { font-size: 2rem; font-weight: 650; line-height: 1.2; font-variant-numeric: tabular-nums }
.figures { display: grid; grid-template-columns: 1fr; gap: 0.45rem }
.figures > div { display: flex; justify-content: space-between; align-items: baseline; gap: 1rem }
.figures dt { flex: none }
.figures dd { margin: 0; text-align: end; overflow-wrap: anywhere }
.figures b { color: var(--foreground) }
.figures .total { padding-top: 0.5rem; border-top: 1px solid var(--border) }

.balance { display: grid; grid-template-columns: repeat(auto-fill, minmax(8.5rem, 1fr)); gap: 0.75rem 1rem }
.balance, .parts { margin-block: 0 }
.balance > div { display: block }
.balance dd { margin: 0; font-size: 1.1rem; font-weight: 600; overflow-wrap: anywhere }
.parts .wrap { overflow-wrap: anywhere }

.history { display: grid; gap: 0.9rem; padding-left: 1rem; border-left: 2px solid var(--border); list-style: none }
.history li { margin: 0 }
.history blockquote { margin-block: 0.25rem }

/* ## Signing in */
.signed-out { visibility: hidden }
.sign-in-again { width: 26rem; border: 0; background: none; box-shadow: none }
.sign-in-again[open] { display: grid; gap: 1rem }
.sign-in-again > .row { order: -1 }
.sign-in-again::backdrop { background: var(--background) }
fieldset[name=code] { display: contents }
