.moment-dialog { width: 27rem }
form { gap: 0.7rem }
h2, p { margin: 0; overflow-wrap: anywhere }
.pair { display: grid; grid-template-columns: repeat(2, minmax(0, 1fr)); gap: 0.6rem }
