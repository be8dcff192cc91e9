.other-rounds {
  display: flex;
  flex: none;
  flex-direction: column;
  margin: 0;
  padding-block: 0.5rem 0.75rem;
  border-top: 1px solid var(--border);
}

/* A longer list scrolls in what room the sheet has left, which is never less than about two rows. */
.other-rounds:has(li + li + li) { flex: initial; min-height: 8rem }

h3 {
  margin: 0;
  color: #17705a;
  font: 700 1.15rem / 1.4 var(--font-heading);
}

/* The padding leaves room for a focus ring. */
ul {
  margin: 0 -0.25rem;
  padding: 0.25rem;
  overflow-y: auto;
  scroll-padding-block: 0.25rem;
  list-style: none;
}

li { display: flex; gap: 0.25rem; margin: 0 }
li + li { margin-top: 0.25rem }
button { height: auto; min-height: 2.5rem; padding: 0.25rem 0.5rem }

.round {
  flex: 1;
  justify-content: start;
  min-width: 0;
  text-align: start;
  white-space: normal;
  text-wrap: balance;
}
