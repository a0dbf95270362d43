.copy { display: grid; grid-template-columns: auto minmax(0, 1fr); column-gap: 0.75rem; align-items: center; line-height: 1.2 }

/* This keeps room for the longer message, so that no control moves when it comes. */
.copy::after { content: "This browser wouldn't copy it."; visibility: hidden }
.copy::after, p { grid-area: 1 / 2; margin: 0; font-size: 0.85rem }
