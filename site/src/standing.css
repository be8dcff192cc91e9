.standing,
dl {
  display: flex;
  align-items: center;
  gap: 0.75rem;
  margin: 0;
  white-space: nowrap;
}

dl > div {
  display: flex;
  align-items: baseline;
  gap: 0.4rem;
}

dt {
  color: var(--muted-foreground);
  font-size: 0.75rem;
  font-weight: 400;
}

dd {
  margin: 0;
  color: #cdb8ff;
  font: 600 1.1rem / 1.1 var(--font-heading);
  font-variant-numeric: lining-nums tabular-nums;
}

/* It has room for a long lead, so that the hole doesn't change size. */
.lead { min-width: 4.5em }
