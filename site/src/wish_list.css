.wish-columns { --column-width: 22rem; --gap: 1.5rem; align-items: start }
.wish { flex: 1; min-width: 0 }

.hold { display: flex; flex-wrap: wrap; align-items: center; gap: 0.4rem 0.6rem; margin-top: 0.4rem }
.hold > * { flex: none }
.hold > small { flex: 1 1 7rem; line-height: 1.3 }
