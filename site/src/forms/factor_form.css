/* A long unit leaves no room to type if the two ends sit side by side on a phone. */
.field-row > :global(label) { flex-basis: 13rem }
