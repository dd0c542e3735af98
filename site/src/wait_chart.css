.chart { position: relative; height: 5.5rem; margin-top: 1.25rem; border-bottom: 4px solid var(--board); font-size: 0.75rem }
.chart.dated { height: 10rem; margin-bottom: 1.5rem }

ol { position: relative; display: flex; align-items: end; gap: min(1.5%, 0.75rem); height: 100%; margin: 0; padding: 0 3.25rem 0 0.4rem; list-style: none }

.wait, i { --fill: var(--cardboard); background-color: var(--fill) }
.wait.over, i.over { --fill: light-dark(#d2583f, #d96a52) }
.wait.ongoing, i.ongoing { border: 1.5px dashed var(--fill); background-color: color-mix(in oklab, var(--fill) 35%, var(--card)) }

/* The background repeats once for each piece, which draws the seams between them. */
.wait { position: relative; flex: 0 1 1.75rem; margin: 0; background-image: linear-gradient(var(--card) 2px, transparent 0) }
.dated .wait { flex-basis: 3.25rem }

/* The line has the same least height as a bar, so that only a red one can rise above it. */
.wait, .kept { min-height: 0.5rem }

.count, .date { position: absolute; left: 50%; translate: -50%; white-space: nowrap; color: var(--muted-foreground) }
.count { bottom: 100% }
.date { top: calc(100% + 0.5rem) }
@media (width < 60rem) { .date { display: none } }

.kept { position: absolute; inset: auto 0 0; z-index: 1; border-top: 1.5px dashed var(--primary-text); pointer-events: none }
.kept span { position: absolute; right: 0; bottom: 100%; color: var(--primary-text); font-weight: 600 }

.key { gap: 0.25rem 1.25rem; max-width: none; font-size: 0.8125rem; color: var(--muted-foreground) }
i { display: inline-block; width: 0.8rem; height: 0.8rem; margin-right: 0.4rem; vertical-align: -0.1rem }
