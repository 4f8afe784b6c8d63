.wish-columns { --column-width: 22rem; --gap: 1.5rem; align-items: start }
