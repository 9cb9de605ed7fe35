.page { max-width: 92rem; margin-inline: auto; padding: 0 1.5rem 3rem }

.masthead {
  position: sticky;
  top: 0;
  z-index: 5;
  display: flex;
  gap: 0.25rem;
  align-items: center;
  height: 3.5rem;
  margin-inline: -0.5rem;
  padding-inline: 0.5rem;
  background: var(--paper);
}

h1 { display: flex; gap: 0.5rem; align-items: center; margin: 0 auto 0 0; font-size: 1.7rem }
h1 :global(svg) { width: 1.2em; height: 1.2em; color: var(--pen) }

.desk, .answer, .views { display: grid; grid-template-columns: minmax(0, 1fr); gap: 0.75rem 1.5rem }
.views { margin: 0; padding: 0.5rem 0 0 }

/* Edits are made far down the page, so this has to stay in sight. */
.unsaved { position: sticky; bottom: 0; z-index: 5; margin: 0.75rem 0 0 }

/* Where there's room, the answer stays in sight while the chart is being edited.
   screen.stet has this width in pixels, as two_columns_from. Change them together. */
@media (width >= 72rem) {
  .desk { grid-template: auto auto 1fr / minmax(0, 1fr) 22.5rem; align-items: start }

  .answer {
    position: sticky;
    top: 3.5rem;
    grid-area: 1 / 2 / 4;
    max-height: calc(100dvh - 3.5rem);
    padding: 0 2px;
    scroll-padding-bottom: 3rem;
    overflow-y: auto;
  }
}

/* screen.stet has this width in pixels, as narrow_below. Change them together. */
@media (width < 40rem) {
  .page { padding-inline: 0.75rem }
  .masthead { gap: 0 }
  h1 { font-size: 1.15rem }
}
