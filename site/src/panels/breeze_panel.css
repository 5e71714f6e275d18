.compass { display: flex; width: 100% }
.compass button { flex: 1; min-width: 0; padding-inline: 0 }
h3 { margin: 0; font-size: 0.85rem }
