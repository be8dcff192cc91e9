.controls {
  display: flex;
  align-items: center;
  gap: 0.4rem;
}

.stroke {
  min-width: 6rem;
  touch-action: manipulation;
}

@media (max-width: 34rem) {
  .controls { width: 100% }
  .stroke { flex: 1; min-width: 0 }
}
