.importer { width: 42rem }

textarea { width: 100%; height: 12rem; field-sizing: fixed; font-family: ui-monospace, monospace; font-size: 0.85rem }
