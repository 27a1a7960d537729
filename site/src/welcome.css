.welcome {
  display: grid;
  grid-template-columns: repeat(auto-fit, minmax(min(20rem, 100%), 1fr));
  align-content: center;
  align-items: center;
  gap: 1.5rem 4rem;
  max-width: 62rem;
  min-height: 100dvh;
  margin-inline: auto;
  padding: 1.5rem;
}

.shelf {
  --bouquet-size: 19%;
  display: flex;
  justify-content: space-between;
  border-bottom: 0.4rem solid color-mix(in oklab, #b98a55 60%, var(--background));
}

.pitch h1 { margin-block: 1.25rem 0.75rem; font-size: clamp(2rem, 5vw, 3.25rem) }
.pitch p { font-size: 1.05rem; color: var(--muted-foreground) }
