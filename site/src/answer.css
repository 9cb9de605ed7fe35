p, h2, ol { margin: 0 }

.slip {
  position: relative;
  display: grid;
  gap: 0.5rem;
  padding: 1.25rem 1.5rem;
  border-top: 0.3rem solid var(--pen);
  border-radius: 0.2rem;
  background: var(--popover);
  box-shadow: var(--lift), 0 0 0 1px var(--border);
  overflow-wrap: anywhere;
}

.slip:last-child { margin-bottom: 0.75rem }
.slip:has(.unsigned) { border-top-color: var(--destructive) }
.slip:has(.closed) { border-top-color: var(--muted-foreground) }
.sum { padding-inline-end: 6rem; font: 700 2rem/1.2 var(--font-heading) }
.for, .on, .standing { color: var(--muted-foreground) }

.stamp {
  position: absolute;
  top: 1.4rem;
  right: 1.25rem;
  padding: 0.2rem 0.5rem;
  border: 4px double;
  border-radius: 0.35rem;
  font-size: 0.75rem;
  font-weight: 800;
  letter-spacing: 0.1em;
  text-transform: uppercase;
  rotate: 7deg;
}

.signature {
  display: flex;
  gap: 0.75rem;
  align-items: baseline;
  padding-top: 0.75rem;
  border-bottom: 1.5px solid var(--foreground);
  color: var(--pen);
  font: italic 400 2.4rem/3rem var(--font-heading);
}

.signature::before { content: "×" / ""; color: var(--muted-foreground); font: 1.25rem var(--font-sans) }
.signature span { animation: write 0.6s ease-out }
.unsigned { border-bottom-style: dashed; color: var(--destructive); font-size: 1.9rem }
.closed { color: var(--muted-foreground) }
.closed::before { content: none }
.standing + .standing { margin-top: -0.5rem }
.suggestion { display: grid; gap: 0.5rem; margin-top: 0.25rem; padding-top: 0.625rem; border-top: 1px solid var(--border) }

@keyframes write {
  from { clip-path: inset(0 100% 0 0) }
  to { clip-path: inset(0 -5% 0 0) }
}

/* The hint's own place, after the last step, is clipped away. So it's seen only while the end of
   the trail is out of sight, and it's stuck to the foot of the window. */
.trail { --hint: 2.75rem; padding: 0.5rem 0.25rem 0; clip-path: inset(0 -1rem var(--hint)); overflow-wrap: anywhere }

.more {
  position: sticky;
  bottom: 0;
  display: flex;
  gap: 0.25rem;
  align-items: center;
  justify-content: center;
  height: var(--hint);
  padding-top: 1.1rem;
  background: linear-gradient(transparent, var(--paper) 45%);
  color: var(--pen);
  font-size: 0.8125rem;
  font-weight: 600;
  pointer-events: none;
}

.trail h2 { margin-bottom: 0.75rem }
ol { padding: 0; list-style: none }
li { position: relative; display: flex; gap: 0.75rem; margin: 0; padding-bottom: 1.1rem }
li:last-child { padding-bottom: 0 }
li > div { flex: 1; min-width: 0 }
li header { display: flex; gap: 0.5rem; align-items: center; justify-content: space-between }

li:not(:last-child)::before {
  content: "";
  position: absolute;
  inset: 1.75em auto 0.2em calc(0.786em - 1px);
  border-left: 2px solid var(--pen);
}

.who { flex: 0 1 auto; min-width: 0; white-space: normal; overflow-wrap: anywhere; color: var(--foreground); font-size: 0.95rem; font-weight: 650; text-align: start }
.badge { flex: none }
.role { margin-bottom: 0.25rem; color: var(--muted-foreground); font-size: 0.8125rem }
.onward { display: flex; gap: 0.35rem; align-items: center; margin-top: 0.4rem; color: var(--pen); font-weight: 600 }
