@import "stet/look";

@palette { color: #0f6f95; gray: warm }

:root {
  --paper: #f7f0e1;
  --ink: #12344a;
  --font-heading: "Iowan Old Style", "Palatino Linotype", Palatino, Georgia, serif;
}

body { background: var(--paper); color: var(--ink) }

.game { padding: 1rem }
.stage { position: relative; width: 760px }
.stage canvas { display: block; width: 100%; border-radius: 18px }
#seabed { background: #0b3a63 }
#map { position: absolute; inset: 0 }
