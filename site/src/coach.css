.coach {
  padding: 0.9rem 1rem 1rem;
  border: 1px solid var(--border);
  border-radius: var(--radius);
  background: #071f2e;
}

.solved { border-color: #8fe6d4; background: #0d3c46 }
h2 { margin: 0 0 0.35rem; font-size: 1.25rem; letter-spacing: 0 }
p { margin: 0; color: #cde5e8; font-size: 0.95rem; line-height: 1.5 }
button { margin-top: 0.6rem }
a.button { width: 100%; height: 2.75rem; margin-top: 0.8rem }
