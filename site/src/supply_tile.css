.tile { display: flex; flex-direction: column; gap: 0.75rem; padding: 1rem 1rem 0.75rem }
.tile.bare { border-color: var(--destructive) }

hgroup { flex-grow: 1; margin-bottom: -0.5rem }
h3 { font-size: 1.1rem }
.reason { color: var(--foreground); font-size: 0.875rem }

.counts { --gap: 0.35rem }
.correct { font-size: 0.8125rem }

.report-buttons { display: flex; flex-wrap: wrap; gap: 0.5rem }
.report-buttons button { flex: 1 0 auto; min-height: 2.75rem }
.opened { border-color: transparent; background: var(--primary-wash); color: var(--primary-text); font-weight: 600 }
.opened:hover { border-color: var(--primary-text) }

.bare-note { display: grid; align-items: center; min-height: 2.75rem; margin: 0 }
.last-report { display: flex; align-items: center; min-height: 2rem; margin-block: -0.25rem; justify-content: space-between; gap: 0.5rem; font-size: 0.8125rem; color: var(--muted-foreground) }
.last-report p { margin: 0; overflow-wrap: anywhere }
