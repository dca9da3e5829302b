.importer { width: 42rem }

textarea { width: 100%; height: 12rem; field-sizing: fixed; font-family: ui-monospace, monospace; font-size: 0.85rem }

p { margin: 0 }
ul { margin: 0; columns: 17rem; font-size: 0.85rem; overflow-wrap: anywhere }
li { margin: 0; break-inside: avoid }
