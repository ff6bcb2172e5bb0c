@import "stet/look";

@palette { color: #f0a94b; gray: warm }

:root {
  --font-heading: "Iowan Old Style", "Palatino Linotype", Palatino, Georgia, serif;
  --floor: #191410;
  --panel: #231c16;
  --line: #3d3228;
  --amber: #f0a94b;
  background: var(--floor);
}

.mill {
  min-height: 100dvh;
  background: radial-gradient(70rem 50rem at 30% 45%, #30251b, var(--floor));
}

canvas { display: block; width: 100%; }

.end-view { width: 600px; }
#end { touch-action: none; }

.slider {
  display: grid;
  grid-template-columns: auto 1fr 3.6rem;
  gap: 0.75rem;
  align-items: center;
}

.slider output { text-align: end; font-variant-numeric: tabular-nums; }
