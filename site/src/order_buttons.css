.steps { --gap: 0.25rem; display: inline-flex; flex-wrap: nowrap }
