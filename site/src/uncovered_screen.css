.gap { flex-wrap: wrap }
.about { flex: 1 1 18rem; display: grid; gap: 0.25rem }
