@import "stet/look";

@palette { color: #12706b; gray: warm }

:root {
  --font-size: 15px;
  --font-heading: "Iowan Old Style", "Palatino Linotype", Palatino, Georgia, "Liberation Serif", serif;
  --radius: 8px;

  --page-width: 78rem;
  --side-width: 23rem;
  --gutter: clamp(0.75rem, 2.5vw, 1.5rem);
  --bar-height: 3.6rem;

  --sea: #0e4f4f;
  --gold: #f7c445;
  --sand: light-dark(#f7f1e3, #141716);
  --edge: light-dark(#e6dcc6, #303534);
  --track: light-dark(#efe9da, #303534);

  scroll-padding-top: calc(var(--bar-height) + 1rem);
}

body { background: var(--sand) }

main {
  display: grid;
  gap: 1.25rem;
  max-width: var(--page-width);
  margin: 0 auto;
  padding: 1.25rem var(--gutter) 2.5rem;
}

h1, h2, h3 { font-family: var(--font-heading) }

.panel { border: 1px solid var(--edge); border-radius: 12px; background: var(--card) }

/* Each stance and each tribe has a color wherever it appears. */
[data-stance] { --tint: color-mix(in srgb, var(--tone) 9%, var(--card)) }
[data-stance="apologize"] { --tone: light-dark(#1f63ad, #8dbcf2) }
[data-stance="deny"] { --tone: light-dark(#b5362a, #f59c90) }
[data-stance="promise"] { --tone: light-dark(#8f5e00, #e9bd62) }
[data-stance="tradition"] { --tone: light-dark(#7a3fb0, #cba6f2) }

[data-tribe="families"] { --tone: #e58f3c }
[data-tribe="sunseekers"] { --tone: #e9c030 }
[data-tribe="bargain_hunters"] { --tone: #a58b6c }
[data-tribe="early_risers"] { --tone: #dc4a3d }
[data-tribe="ghost_hunters"] { --tone: #7458c2 }
[data-tribe="birdwatchers"] { --tone: #6c9a3a }
[data-tribe="unpluggers"] { --tone: #4a7fc1 }
[data-tribe="wild_swimmers"] { --tone: #1fa7a0 }
[data-tribe="romantics"] { --tone: #e67fb0 }

/* A bar whose one child is as wide as the amount that it shows. */
.meter {
  display: block;
  height: 0.5rem;
  border-radius: 1rem;
  background: var(--track);
  overflow: hidden;
}

.meter > span {
  display: block;
  height: 100%;
  border-radius: 1rem;
  background: var(--tone, #eda71c);
  transition: width 0.5s;
}

@media (prefers-reduced-motion: reduce) {
  * { animation: none !important; transition: none !important }
}

@keyframes appear {
  from { opacity: 0; translate: 0 6px }
}
