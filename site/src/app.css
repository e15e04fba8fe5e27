main {
  display: grid;
  grid-template-columns: minmax(0, 1fr);
  gap: 14px;
  max-width: 1560px;
  margin: 0 auto;
  padding: 14px 18px 40px;
}

.overview { display: grid; grid-template-columns: 310px minmax(0, 1fr) 270px; gap: 12px }
.details { display: grid; grid-template-columns: minmax(0, 2fr) minmax(0, 3fr); gap: 12px }
.details > :global(:only-child) { grid-column: 1 / -1 }
.ending { display: grid; grid-template-columns: minmax(0, 1fr) 340px; gap: 12px }
