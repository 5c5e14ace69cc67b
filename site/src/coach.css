.coach {
  padding: 0.9rem 1rem 1rem;
  border: 1px solid var(--border);
  border-radius: var(--radius);
  background: rgb(4 22 34 / 0.55);
}

.solved { border-color: #8fe6d4; background: rgb(53 208 186 / 0.14) }
h2 { margin: 0 0 0.35rem; font-size: 1.25rem; letter-spacing: 0 }
p { margin: 0; color: #cde5e8; font-size: 0.95rem; line-height: 1.5 }
button { margin-top: 0.6rem }
a.button { width: 100%; height: 2.75rem; margin-top: 0.8rem }
