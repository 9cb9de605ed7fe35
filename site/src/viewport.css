.canvas { container-type: inline-size; background: radial-gradient(var(--border) 1px, transparent 1px) center / 18px 18px }

/* This shrinks to fit chart.css's .screenful, but keeps room for a card above the zoom buttons. */
.canvas.phone { height: max(26rem, 100vw * var(--height) / var(--width)); min-height: 7rem }

/* The cards are laid out at full size and then shrunk, or a large chart's text would be ragged up close. */
.phone .fitted { width: calc(1px * var(--width) * var(--fit)); height: calc(1px * var(--height) * var(--fit)) }
.phone .sheet { container-type: inline-size; width: calc(1px * var(--width)); scale: var(--fit); transform-origin: 0 0 }
