.rules {
  display: grid;
  grid-template-columns: repeat(auto-fit, minmax(min(100%, 16rem), 1fr));
  gap: 1.1rem 2rem;
}

h3 {
  margin: 0;
  color: #17705a;
  font: 700 1.15rem / 1.4 var(--font-heading);
}

.rules p { margin: 0 }
