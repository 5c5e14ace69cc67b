.measuring { display: grid; grid-template-columns: minmax(0, 1fr); gap: 0.3rem }
button { height: 2.25rem; min-height: 0; padding: 0 0.5rem; font-size: 0.82rem }
button[aria-pressed="true"] { background: #d9f5f0; color: #08222f }

.segmented { display: flex; flex: 1; flex-wrap: nowrap; width: auto; min-width: 0; padding: 0.125rem }
.segmented button { flex: auto; height: 2rem; padding: 0 0.2rem }

.sides, .ending { display: flex; gap: 0.3rem }
.side[aria-pressed="true"] { background: #071f2e; box-shadow: inset 0 0 0 2px currentColor }

.steps { display: flex; align-items: center; gap: 0.4rem }
.steps span { flex: 0 0 4.2rem; padding-left: 0.4rem; font-size: 0.9rem; white-space: nowrap }
.steps input { flex: 1; min-width: 0; height: 2.25rem; min-height: 0 }
.steps button { flex: none; width: 2.75rem }
.idle { opacity: 0.6 }

.ending button { height: 2.75rem; min-width: 2.75rem }
.cross-out { flex: 1; flex-direction: column; gap: 0; line-height: 1.25 }
.cross-out small { color: inherit; font-size: 0.78rem; font-weight: 400 }
.cross-out[aria-disabled="false"] { background: #d9f5f0; color: #08222f }
.cross-out[aria-disabled="true"] { opacity: 1; border: 1px dashed var(--border); background: none; color: var(--muted-foreground) }
