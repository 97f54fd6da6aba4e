.alert { flex-wrap: wrap; align-items: center; margin: 0 }
.alert > span, ul { flex: 1 1 100% }
ul { display: grid; gap: 0.5rem; margin: 0; padding: 0 }
.twin { display: flex; align-items: center; justify-content: space-between; gap: 0.75rem; margin: 0 }
.twin > span { overflow-wrap: anywhere }
.twin > button { flex: none }
.twin small { display: block }

/* The largest amount still fits beside its unit. */
.field-row > :global(label:has(.distance-unit)) { flex-basis: 10rem }
.distance-unit { flex: none; width: auto; padding-inline: 0.25rem 1.8rem }
.distance-unit:focus-visible { outline: 2px solid var(--primary); outline-offset: -2px }
