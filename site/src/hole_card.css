canvas {
  display: block;
  width: 100%;
  height: auto;
  aspect-ratio: var(--chart-ratio, 2.2);
}

@media (max-width: 34rem) {
  canvas { aspect-ratio: var(--chart-ratio, 1.5) }
}

b {
  display: inline-block;
  min-width: 1.35rem;
  border-radius: 1rem;
  color: white;
  font-size: 0.75rem;
  line-height: 1.35rem;
  text-align: center;
}
