dl {
  display: flex;
  margin: 0;
  white-space: nowrap;
}

/* The widths are fixed, so that nothing shifts as the readings change. */
div { width: 5.5rem }
.path { width: 10rem }

dt {
  color: var(--muted-foreground);
  font-size: 0.75rem;
  font-weight: 400;
}

dd {
  margin: 0;
  font-variant-numeric: tabular-nums;
}

.path dt::after {
  content: "";
  display: inline-block;
  width: 1.7rem;
  margin-left: 0.5rem;
  vertical-align: middle;
}

.dotted::after { border-top: 3px dotted white }
.solid::after { border-top: 1.5px solid #7cc8ff }

@media (max-width: 60rem) {
  dl { font-size: 0.8rem }
  div { width: 4rem }
  .path { width: 8rem }
}

@media (max-width: 34rem) {
  dl { width: 100% }
  div { width: 22% }
  .path { width: 39% }
  .speed { display: none }
}
