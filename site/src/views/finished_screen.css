.results { display: grid; grid-template-columns: 1.4fr 1fr 0.8fr; gap: 1rem; margin: 0 }
.card { --gap: 0.7rem }
.card h2 { font-size: 1.3rem }
.card button, .card .button { width: 100%; justify-content: center }
