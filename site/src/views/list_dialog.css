.list-dialog { width: 46rem }
form { gap: 0.7rem }
h2, p { margin: 0 }
.muted { font-size: 0.85rem }
.findings { font-weight: 600 }
textarea { field-sizing: fixed; height: 10rem; font: 0.82rem/1.5 ui-monospace, monospace }
.line-notes { display: block }
ul { max-height: 5.5rem; margin: 0.2rem 0 0; overflow-y: auto; overflow-wrap: anywhere }
.starts { display: grid; grid-template-columns: repeat(auto-fit, minmax(8rem, 1fr)); gap: 0.6rem }
