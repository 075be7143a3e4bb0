.buses { display: grid; grid-template-columns: minmax(0, 1fr); align-content: start; gap: 0.75rem }

/* A table's cells keep to one line, which weekdays with their months are too long for. */
.weekdays { white-space: normal }
