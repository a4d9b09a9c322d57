.name, .alert { overflow-wrap: anywhere; }
.alert { margin: 0; }
.habits { display: inline-flex; flex-wrap: wrap; gap: 0.25rem; }
.actions { display: grid; grid-template-columns: repeat(4, max-content); justify-content: end; gap: 0.25rem; }

/* On a tablet or a phone, four buttons in a row would push the last out of sight. */
@media (width < 68rem) {
  .actions { grid-template-columns: repeat(2, max-content); margin-block: 0.25rem; }
  .sheet :global(th), .sheet :global(th *) { white-space: normal; }
  .sheet :global(thead th) { min-width: 5.25rem; }
  .actions button { padding-inline: 0.5rem; }
  .habits .badge { padding-inline: 0.25rem; }
}
