.card { --gap: 0.5rem }
.seats > li { flex-wrap: nowrap }
.seats > li > div { flex: 1; min-width: 0; overflow-wrap: anywhere }
