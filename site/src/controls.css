.controls {
  display: flex;
  align-items: center;
  gap: 0.4rem;
}

/* If its gold faded, it would still show for some ticks after the time to press. */
.stroke {
  min-width: 6rem;
  touch-action: manipulation;
  transition: none;
}

.stroke.now {
  background: #ffc93c;
  box-shadow: 0 0 1.2rem #ffc93c80;
  color: #2b1d00;
}

.caddie[aria-pressed="true"] { color: #ffd76a }

@media (max-width: 34rem) {
  .controls { width: 100% }
  .stroke { flex: 1; min-width: 0 }
}

/* The look widens buttons for a finger. If they overflowed, a sheet would be off center too. */
@media (max-width: 27rem) and (pointer: coarse) {
  .controls .icon { width: 2rem; min-width: 0; padding-inline: 0 }
  .caddie, .stroke { padding: 0 0.25rem }
  .stroke { line-height: 1.1; white-space: normal }
}
