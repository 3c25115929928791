@import "stet/look";

/* Green, amber and red are kept for what the marks say, so the app's own color is none of those. */
@palette { color: #4a44c6 }

:root { --radius: 0.6rem }

/* Signing in */
.welcome {
  display: grid; grid-template-columns: repeat(auto-fit, minmax(min(20rem, 100%), 1fr));
  gap: 2rem 5rem; align-content: center; align-items: center;
  max-width: 60rem; min-height: 100dvh; margin-inline: auto; padding: 1.5rem;
}
.welcome h1 { font-size: clamp(1.75rem, 4vw, 2.6rem); line-height: 1.12 }
.welcome .brand { display: flex; gap: 0.5rem; align-items: center; color: var(--primary-text); font-size: 1.25rem; font-weight: 650 }
.welcome p.muted { font-size: 1.1rem }
.signed-out { visibility: hidden }
.sign-in-again { width: 26rem; border: 0; background: none; box-shadow: none }
.sign-in-again[open] { display: grid; gap: 1rem }
.sign-in-again > .row { order: -1 }
.sign-in-again::backdrop { background: var(--background) }

/* Small parts */
main { overflow-wrap: break-word }
.back { display: flex; gap: 0.35rem; align-items: center; width: fit-content; color: var(--muted-foreground); text-decoration: none }
.back:hover { color: var(--primary-text) }
.back + * { margin-top: 0.5rem }
.name-tag { display: inline-flex; gap: 0.4rem; align-items: center }
.name-tag .avatar { width: 1.5rem; height: 1.5rem; font-size: 0.62rem }
.field-name { margin-bottom: 0.35rem; font-weight: 500 }

/* A job's form, and its list of skills */
.job-form { max-width: 52rem }
.job-basics { display: grid; grid-template-columns: 3fr 2fr 7rem; gap: 1rem; margin-bottom: 1rem }
.skill-fields { display: grid; grid-template-columns: 1fr 2fr auto; gap: 0.75rem 1rem; align-items: start }
.whole-row { grid-column: 1 / -1 }
.job-skills > li > div { flex: 1 1 18rem }

/* A candidate */
.profile > .avatar { width: 3.25rem; height: 3.25rem; font-size: 1.15rem }
.prose { max-width: 46rem; white-space: pre-line }

@media (max-width: 40rem) {
  .job-basics { grid-template-columns: 1fr }
  .skill-fields { grid-template-columns: 1fr auto; grid-auto-flow: dense }
  .skill-fields > :nth-child(2) { grid-column: 1 / -1 }
}
