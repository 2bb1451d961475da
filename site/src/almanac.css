.news {
  display: grid;
  place-items: center;
  height: 2lh;
  margin: 0;
  font: italic 1rem / 1.3 var(--font-heading);
  text-align: center;
  text-wrap: balance;
}

.transport { display: grid; grid-template-columns: 1fr auto; gap: 0.5rem }
