@import "stet/look";

@palette { color: #57c7e8 }

:root {
  color-scheme: dark;
  --radius: 10px;
  --font-heading: "Iowan Old Style", "Palatino Linotype", Palatino, Georgia, "Liberation Serif", serif;
  --panel: #0a202e;
  --edge: #1b3b4d;
}

body { background: #040f18 radial-gradient(120% 70% at 40% 0, #0b2a3b, #040f18) fixed; }

/* The page is no wider than lets the whole tank and its controls fit in the window. */
.page {
  max-width: clamp(60rem, (100dvh - 14rem) * 5 / 3 + 24rem, 110rem);
  margin-inline: auto;
  background: none;
  padding: 0 1.25rem 1rem;
}

.page > header { display: flex; align-items: center; gap: 0.5rem 1.5rem; min-height: 3.75rem; }
h1 { margin: 0; font: italic 500 1.7rem/1.1 var(--font-heading); color: #eaf6fb; }

main { display: grid; grid-template-columns: minmax(0, 1fr) 20.5rem; gap: 1rem; align-items: start; }

.glass {
  position: relative;
  overflow: hidden;
  border-radius: 14px;
  box-shadow: 0 0 0 1px #5fb4d044, 0 18px 50px #0009;
}

canvas { display: block; width: 100%; }
#main-tank { aspect-ratio: 5 / 3; }
