.desk { max-width: 82rem; margin-inline: auto; padding: 1.5rem 2rem 4rem }

.masthead {
  display: flex;
  flex-wrap: wrap;
  align-items: center;
  justify-content: space-between;
  gap: 0.75rem 2rem;
  margin-bottom: 1.5rem;
}

h1 { font-size: clamp(1.6rem, 4vw, 2.25rem); letter-spacing: -0.02em }

.alert { margin-bottom: 1.5rem }

main {
  display: grid;
  grid-template-columns: 26rem minmax(0, 1fr);
  align-items: start;
  gap: 2.25rem;
}

@media screen and (max-width: 62rem) {
  .desk { padding: 1rem 0.75rem 4rem }
  main { grid-template-columns: minmax(0, 1fr) }
  .masthead { margin-bottom: 1rem }
  .till { display: none }
}

@media print {
  .masthead, main > :global(.bench) { display: none }
  main { display: block }
}
