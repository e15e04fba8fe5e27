main {
  display: grid;
  grid-template-columns: minmax(0, 1fr);
  gap: 14px;
  max-width: 1560px;
  margin: 0 auto;
  padding: 14px 18px 80px;
}

.overview { display: grid; grid-template-columns: 310px minmax(0, 1fr) 270px; gap: 12px }
.details { display: grid; grid-template-columns: minmax(0, 2fr) minmax(0, 3fr); gap: 12px }
.details > :global(:only-child) { grid-column: 1 / -1 }
.ending { display: grid; grid-template-columns: minmax(0, 1fr) 340px; gap: 12px }

/* With less room, the map goes below the cauldrons, which are what the coordinator works with. */
@media (max-width: 1240px) {
  main { grid-template-columns: repeat(2, minmax(0, 1fr)) }
  main > :global(*), .overview > :global(figure) { grid-column: 1 / -1 }
  .overview { display: contents }
  .overview > :global(figure), .details { order: 1 }
  .details, .ending { grid-template-columns: minmax(0, 1fr) }
}

@media (max-width: 680px) {
  main { grid-template-columns: minmax(0, 1fr); padding-inline: 10px }
}
