aside { grid-area: panel; display: flex; flex-direction: column; gap: 0.7rem; padding: 0.6rem 0.25rem; overflow-y: auto }
aside > * { flex: none }

.brief { margin: 0; color: var(--muted-foreground); font-size: 0.95rem }
.school { display: grid; gap: 0.35rem }

.fish {
  display: flex;
  align-items: center;
  gap: 0.6rem;
  padding: 0.15rem 0.9rem 0.15rem 0.5rem;
  border: 2px solid transparent;
  border-radius: var(--radius);
  background: rgb(255 255 255 / 0.06);
  transition: background 0.15s, border-color 0.15s;
}

.fish:hover { background: rgb(255 255 255 / 0.12) }
.fish[aria-pressed="true"] { border-color: currentColor; background: rgb(255 255 255 / 0.12) }
.fish small { margin-left: auto; color: var(--muted-foreground); font-size: 0.85rem }

.tools { display: flex; width: 100% }
.tools button { flex: 1; height: 2.4rem }
.tools button[aria-pressed="true"] { background: #d9f5f0; color: #08222f }

.actions { display: flex; gap: 0.4rem }
.actions .primary { flex: 1 }
.actions button { height: 2.75rem; min-width: 2.75rem }

@media (max-width: 860px) {
  aside { gap: 0.5rem; padding: 0 0.3rem }
  .school { grid-auto-flow: column; grid-auto-columns: minmax(0, 1fr); gap: 0.25rem }
  .fish { flex-direction: column; gap: 0; padding: 0.15rem 0; font-size: 0.78rem; text-align: center }
  .fish small { margin: 0; font-size: min(0.75rem, 2.55vw); line-height: 1.2 }
}

/* A measurement's controls need room, which the fish's cards give up. */
.compact .brief { display: none }

@media (min-width: 861px) {
  .compact .school:has(> :nth-child(4)) {
    grid-auto-flow: column;
    grid-auto-columns: minmax(0, 1fr);
    gap: 0.2rem;
  }

  .compact .school:has(> :nth-child(4)) .fish { flex-direction: column; gap: 0; padding: 0.15rem 0; font-size: 0.78rem; text-align: center }
  .compact .school:has(> :nth-child(4)) small { margin: 0; font-size: 0.7rem; line-height: 1.2 }
}

@media (max-width: 860px) {
  .compact .fish :global(canvas) { display: none }
}
