@import "stet/look";

@palette { color: #1d6670; gray: warm }

:root {
  color-scheme: light;
  --paper: #f3ead3;
  --ink: #3b2e20;
}

main { display: grid; height: 100dvh; background: var(--paper); color: var(--ink) }

.stage { position: relative; overflow: hidden }
.stage canvas { position: absolute; inset: 0; width: 100%; height: 100%; touch-action: none }
