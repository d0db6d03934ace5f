.welcome { display: grid; align-items: center; gap: 2rem 4rem; max-width: 62rem; margin-inline: auto; padding: 2rem 1rem }
.emblem { width: 3.5rem; height: 3.5rem; color: var(--primary-text) }
h1 { font-size: clamp(1.75rem, 4vw, 2.5rem) }
p { color: var(--muted-foreground); font-size: 1.1rem }
ul { --gap: 0.5rem; padding: 0; list-style: none }

@media (width >= 50rem) {
  .welcome { grid-template-columns: 1fr 24rem; min-height: 95dvh }
}
