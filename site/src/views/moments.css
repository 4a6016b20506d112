.intro { justify-content: space-between; margin-bottom: 0.75rem }
.intro p { flex: 1 1 16rem; margin: 0; font-size: 0.85rem }
.fact { overflow-wrap: anywhere }
.ghost { margin-inline: 0 }
