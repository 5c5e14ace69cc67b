.legend {
  grid-area: legend;
  display: grid;
  grid-template-columns: repeat(auto-fit, minmax(min(11rem, 100%), 1fr));
  align-content: start;
  gap: 0.6rem 1.2rem;
  margin: 0;
  padding: 0.2rem 0.6rem;
  list-style: none;
}

.legend li { display: flex; align-items: center; gap: 0.5rem; margin: 0; color: var(--muted-foreground); font-size: 0.85rem; line-height: 1.35 }
.legend strong { display: block; color: var(--foreground) }

.tips { display: grid; gap: 0.4rem; margin: 0; padding-left: 1.1rem }
.tips strong { color: #8fe6d4 }

@media (max-width: 860px) {
  .legend { grid-template-columns: repeat(auto-fit, minmax(14rem, 1fr)) }
}
