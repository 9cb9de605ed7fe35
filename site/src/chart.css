.chart { display: grid; grid-template-columns: minmax(0, 1fr); gap: 0.5rem; padding-inline: 0 }
header, .legend { display: flex; flex-wrap: wrap; gap: 0.5rem; align-items: center; padding-inline: 1rem }
h2 { margin: 0 auto 0 0; overflow-wrap: anywhere }
header button { max-width: 100%; overflow: hidden }
.alert { margin: 0 1rem }
.search { flex: 1 1 8rem; max-width: 12rem }

/* On a phone, the heading and the canvas fit on the screen together, below the masthead. A scroll to
   the chart leaves 4rem for the masthead (style.css's scroll-padding-top), the panel's padding takes
   0.875rem, and the other 0.375rem covers its border and a small gap at the screen's foot. */
.screenful { display: flex; flex-direction: column; gap: 0.5rem }
.phone { max-height: calc(100svh - 5.25rem) }

.stage { position: relative; width: 100cqw }
.lines { display: block; width: 100% }

.link { fill: none; stroke: var(--input); stroke-width: 1.5; stroke-linecap: round; stroke-linejoin: round }
.lines .link, .person { animation: appear 0.5s }
.link.dotted { stroke-width: 2.5; stroke-dasharray: 0 6 }
.link.handoff, .link.reserve { marker-end: url(#arrow) }
.link.reserve { stroke-dasharray: 3 4 }
.link.taken { stroke: var(--pen); stroke-width: 3.5 }
.link.taken.handoff { marker-end: url(#arrow-taken) }
.link.circle { stroke: var(--destructive); marker-end: url(#arrow-circle) }
#arrow { fill: var(--input) }
#arrow-taken { fill: var(--pen) }
#arrow-circle { fill: var(--destructive) }

@keyframes appear {
  from, 40% { opacity: 0 }
}

.person {
  --edge: 0 0 0 0.1em var(--input);
  --halo: var(--lift);
  position: absolute;
  display: grid;
  grid-template-columns: minmax(0, 1fr);
  gap: 0.4em;
  align-content: center;
  min-height: 0;
  padding: 0.2em 1em 0;
  border: 0;
  border-radius: 1em;
  background: var(--card);
  box-shadow: var(--edge), var(--halo);
  font-size: inherit;
  cursor: pointer;
  transition: left 0.35s, top 0.35s;
}

.person:hover { --halo: 0 0 0 0.6em var(--selected) }
.person.away { background: repeating-linear-gradient(135deg, var(--warning-soft) 0 0.6em, var(--card) 0 1.2em) }
.person.reserve { --edge: 0 0 0 0.1em var(--border); --halo: 0 0 transparent; background: var(--muted); color: var(--muted-foreground) }
.person.reached { --edge: 0 0 0 0.2em var(--pen) }
.person[aria-current="true"] { --edge: 0 0 0 0.2em var(--foreground); --halo: 0 0 0 0.6em color-mix(in srgb, var(--foreground) 12%, transparent) }
.person.signer { --edge: 0 0 0 0.2em var(--success); background: var(--success-soft) }

.person :global(.nameplate) { gap: 0.8em }
.person :global(.avatar) { width: 2.6em; height: 2.6em; font-size: 1.2em }
.person :global(b) { font-size: 1.5em }
.person :global(small) { font-size: 1.25em }

.terms { display: flex; gap: 0.4em; justify-content: space-between; font-size: 1.25em; line-height: 1.3; white-space: nowrap }
.part { overflow: hidden; color: var(--muted-foreground); text-overflow: ellipsis }
.limit { font-weight: 650 }
.step-number { position: absolute; top: -0.8em; left: -0.8em; font-size: 1.25em }
.tags { position: absolute; top: -1.2em; right: 0.6em; display: flex; gap: 0.3em }
.badge { height: auto; min-height: 0; padding: 0 0.5em; border: 0; border-radius: 0.4em; box-shadow: 0 0 0 0.08em; font-size: 1.15em; line-height: 1.4 }

.legend { gap: 0.25rem 1rem; margin: 0; color: var(--muted-foreground); font-size: 0.75rem; list-style: none }
.legend li { display: flex; gap: 0.25rem; align-items: center; margin: 0 }
.legend .hint { margin-inline-start: auto }
