h3 { display: flex; align-items: center; margin: 0 0 0.4rem; font-size: 1.05rem; white-space: nowrap }
h3 small { margin: 0 auto 0 0.6rem; font-weight: 400 }
section { --fish-width: min(2.6rem, 7.5vw) }

.dives { display: grid; grid-template-columns: repeat(8, minmax(0, 1fr)); gap: 0.3rem }

.dive {
  display: flex;
  align-items: center;
  justify-content: center;
  gap: 0.15rem;
  height: 2.75rem;
  border: 2px solid transparent;
  border-radius: var(--radius);
  background: var(--secondary);
  color: var(--foreground);
  font-weight: 600;
  text-decoration: none;
}

.dive:hover { filter: brightness(1.2) }
.started { border: 2px dashed #5aa9b5 }
.solved { background: #35d0ba; color: #08222f }
.unaided { background: #ffe14d; color: #08222f }
.dive[aria-current] { border-color: white }
