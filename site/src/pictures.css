canvas { flex: none }
.fish-picture { width: var(--fish-width, 3.2rem) }
.clue-picture { width: 3.2rem }
.example-picture { width: 100% }
