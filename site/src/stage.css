.stage { grid-area: stage; position: relative; min-height: 0 }
canvas { position: absolute; inset: 0; width: 100%; height: 100%; border-radius: 1rem }
#reef { cursor: pointer; touch-action: pinch-zoom; user-select: none; -webkit-tap-highlight-color: transparent }

@media (max-width: 860px) {
  /* It reaches over the page's padding, since its type needs every pixel. */
  .stage { aspect-ratio: 1.36; width: calc(100% + 0.8rem); margin-inline: -0.4rem; max-height: 85dvh }
}
