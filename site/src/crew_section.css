.card { --gap: 0.5rem }
.crew-code { font: 600 1.35rem ui-monospace, monospace; letter-spacing: 0.04em; user-select: all }
