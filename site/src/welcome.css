.welcome { display: grid; gap: 2rem 4rem; align-content: center; align-items: center; max-width: 66rem; min-height: 100dvh; margin-inline: auto; padding: 1.5rem }
h1 { font-size: clamp(2rem, 5vw, 3rem); line-height: 1.1 }
.pitch { font-size: 1.1rem; color: var(--muted-foreground) }
.pair { display: grid; grid-template-columns: 1fr 1fr; gap: 1rem; text-align: center }
figure { margin: 0 }

@media (min-width: 52rem) {
  .welcome { grid-template-columns: 1fr 22rem }
}
