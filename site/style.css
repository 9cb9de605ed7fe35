@import "stet/look";

/* The page is blue-black ink on warm paper. */
@palette { color: #2b44a8; gray: warm }

:root {
  --font-heading: "Iowan Old Style", "Palatino Linotype", Palatino, Georgia, "Liberation Serif", serif;
  --paper: #f6f2e9;
  --pen: var(--primary-text);
  --lift: 0 1px 2px #0000000f, 0 4px 14px -8px #00000030;
}

@media (prefers-color-scheme: dark) {
  :root { --paper: #12110f }
}

html, body { background: var(--paper) }
html { scroll-padding-top: 4rem }
h2 { font-family: var(--font-heading); font-size: 1.2rem }

.panel {
  --background: var(--card);
  min-width: 0;
  padding: 0.875rem 1rem;
  border: 1px solid var(--border);
  border-radius: 0.75rem;
  background: var(--card);
}

.nameplate {
  display: flex;
  gap: 0.5rem;
  align-items: center;
  min-width: 0;
  line-height: 1.25;
  text-align: start;

  > :last-child { display: grid; min-width: 0 }
  b, small { overflow: hidden; text-overflow: ellipsis; white-space: nowrap }
  b { font-weight: 600 }
  small { color: var(--muted-foreground); font-weight: 400 }
}

.step-number {
  display: grid;
  flex: none;
  place-items: center;
  width: 1.85em;
  height: 1.85em;
  border-radius: 50%;
  background: var(--pen);
  color: var(--card);
  font-size: 0.85em;
  font-weight: 700;

  &.signs { background: var(--success) }
}

@media (prefers-reduced-motion: reduce) {
  * { animation: none !important; transition: none !important }
}
