@import "stet/look";

@palette { color: #35d0ba }

:root {
  color-scheme: dark;
  --font-heading: "Iowan Old Style", Palatino, Georgia, serif;
  --radius: 0.7rem;
}

.dark {
  --background: #061c2b;
  --foreground: #e9f7f6;
  --muted-foreground: #a2c4cc;
  --card: #0c2f42;
  --popover: #0c2f42;
  --muted: #12394d;
  --secondary: #17445a;
  --accent: #1f5870;
  --border: #1f4d61;
}

body { background: radial-gradient(110% 90% at 35% 0%, #0d4a60, #082a3e 55%, #061c2b) no-repeat #061c2b }

.game {
  display: grid;
  grid-template: "header header" auto "stage panel" minmax(0, 1fr) "legend panel" auto / minmax(0, 1fr) 21.5rem;
  gap: 0.6rem 1.5rem;
  /* The height is fixed, so that a long hint can't resize the reef under the pointer. */
  height: max(100dvh, 26rem);
  background: none;
  isolation: isolate;
  max-width: 105rem;
  margin: 0 auto;
  padding: 0.9rem 1.5rem;
}

.backdrop { position: fixed; inset: 0; z-index: -1; width: 100%; height: 100%; pointer-events: none }

.game > header { grid-area: header; display: flex; align-items: center; gap: 0.5rem }
h1 { margin: 0 auto 0 0; font-size: 1.7rem; line-height: 1.05 }
h1 em { color: #8fe6d4; font-weight: 400; white-space: nowrap }

dialog { width: min(38rem, 100vw - 1rem); max-width: none }
dialog h2 { font-size: 1.4rem }
dialog > header { display: flex; align-items: center; justify-content: space-between }

@media (max-width: 860px) {
  /* Otherwise a measurement's controls could bring a scroll bar, which would narrow the reef. */
  :root:not(:has(:modal)) { overflow-y: scroll }
  .game { grid-template: "header" "stage" "panel" "legend" 1fr / minmax(0, 1fr); height: auto; min-height: 100dvh; padding: 0.6rem 0.4rem }
  h1 { font-size: 1.1rem }
}
