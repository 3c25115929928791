@import "stet/look";

/* Green, amber and red are kept for what the marks say, so the app's own color is none of those. */
@palette { color: #4a44c6 }

:root { --radius: 0.6rem }

/* Signing in */
.welcome {
  display: grid; grid-template-columns: repeat(auto-fit, minmax(min(20rem, 100%), 1fr));
  gap: 2rem 5rem; align-content: center; align-items: center;
  max-width: 60rem; min-height: 100dvh; margin-inline: auto; padding: 1.5rem;
}
.welcome h1 { font-size: clamp(1.75rem, 4vw, 2.6rem); line-height: 1.12 }
.welcome .brand { display: flex; gap: 0.5rem; align-items: center; color: var(--primary-text); font-size: 1.25rem; font-weight: 650 }
.welcome p.muted { font-size: 1.1rem }
.signed-out { visibility: hidden }
.sign-in-again { width: 26rem; border: 0; background: none; box-shadow: none }
.sign-in-again[open] { display: grid; gap: 1rem }
.sign-in-again > .row { order: -1 }
.sign-in-again::backdrop { background: var(--background) }
