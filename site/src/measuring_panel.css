.measuring { display: grid; grid-template-columns: minmax(0, 1fr); gap: 0.3rem }
button { height: 2.25rem; min-height: 0; font-size: 0.85rem }
button[aria-pressed="true"] { background: #d9f5f0; color: #08222f }

.sides { display: flex; gap: 0.3rem }
