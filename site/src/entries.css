.columns { --column-width: 14rem; --gap: 1.5rem }
