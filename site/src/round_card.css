.holes {
  display: grid;
  grid-template-columns: repeat(auto-fill, minmax(min(100%, max(15rem, 30%)), 1fr));
  gap: 0.6rem;
}

.tile {
  display: grid;
  grid-template: 1.9rem auto / 1fr auto;
  align-items: center;
  gap: 0;
  padding: 0.4rem 0.7rem;
  border: 1px solid var(--border);
  border-radius: 0.5rem;
  text-align: start;
}

.tile:enabled:hover { background: #fffaf0 }
.tile:disabled { border-style: dashed }

.picture {
  --chart-ratio: 1.8;

  grid-column: 1 / -1;
  margin-inline: -0.7rem;
  aspect-ratio: var(--chart-ratio);
}

/* As on any golf card, a score under par is circled, and one over par is boxed. */
.strokes {
  min-width: 1.9rem;
  border: 1.5px solid transparent;
  font: 700 1.25rem / 1.7rem var(--font-heading);
  font-variant-numeric: lining-nums;
  text-align: center;
}

.under { border-color: currentColor; border-radius: 50%; color: #c7372f }
.over { border-color: currentColor }
.unfinished { opacity: 0.5 }

.verdict { color: #5b43a6; white-space: nowrap }
