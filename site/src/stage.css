.stage { grid-area: stage; position: relative; min-height: 0 }
canvas { position: absolute; inset: 0; width: 100%; height: 100%; border-radius: 1rem }
#reef { cursor: pointer; touch-action: pinch-zoom; user-select: none; -webkit-tap-highlight-color: transparent }

@media (max-width: 860px) {
  .stage { aspect-ratio: 1.36; width: 100%; max-height: 85dvh }
}
