@import "stet/look";

/* Green, amber and red are kept for what the marks say, so the app's own color is none of those. */
@palette { color: #4a44c6 }

:root { --radius: 0.6rem }

/* Signing in */
.welcome {
  display: grid; grid-template-columns: repeat(auto-fit, minmax(min(20rem, 100%), 1fr));
  gap: 2rem 5rem; align-content: center; align-items: center;
  max-width: 60rem; min-height: 100dvh; margin-inline: auto; padding: 1.5rem;
}
.welcome h1 { font-size: clamp(1.75rem, 4vw, 2.6rem); line-height: 1.12 }
.welcome .brand { display: flex; gap: 0.5rem; align-items: center; color: var(--primary-text); font-size: 1.25rem; font-weight: 650 }
.welcome p.muted { font-size: 1.1rem }
.signed-out { visibility: hidden }
.sign-in-again { width: 26rem; border: 0; background: none; box-shadow: none }
.sign-in-again[open] { display: grid; gap: 1rem }
.sign-in-again > .row { order: -1 }
.sign-in-again::backdrop { background: var(--background) }

/* Small parts */
main { overflow-wrap: break-word }
:is(.tile, .lane, .candidate) :is(h2, h3, p) { margin-block: 0 }
.back { display: flex; gap: 0.35rem; align-items: center; width: fit-content; color: var(--muted-foreground); text-decoration: none }
.back:hover { color: var(--primary-text) }
.back + * { margin-top: 0.5rem }
.name-tag { display: inline-flex; gap: 0.4rem; align-items: center }
.name-tag .avatar { width: 1.5rem; height: 1.5rem; font-size: 0.62rem }
.field-name { margin-bottom: 0.35rem; font-weight: 500 }

/* A job's form, and its list of skills */
.job-form { max-width: 52rem }
.job-form > .row + hgroup { margin-top: 1rem }
.job-basics { display: grid; grid-template-columns: 3fr 2fr 7rem; gap: 1rem; margin-bottom: 1rem }
.skill-fields { display: grid; grid-template-columns: 1fr 2fr auto; gap: 0.75rem 1rem; align-items: start }
.whole-row { grid-column: 1 / -1 }
.job-skills > li > div { flex: 1 1 18rem }
.job-skills .row { column-gap: 1.25rem }
.judge { display: inline-flex; flex-wrap: wrap; gap: 0.15rem 0.5rem; align-items: center }
.pass-rate { font-size: 0.8125rem }

/* A candidate */
.profile > .avatar { width: 3.25rem; height: 3.25rem; font-size: 1.15rem }
.profile > hgroup { margin-inline-start: 0.4rem }
.profile + .prose { margin-block: -0.5rem 2rem }
.prose { max-width: 46rem; white-space: pre-line }
.candidate { display: grid; grid-template-columns: minmax(0, 1fr) 23rem; gap: 2rem; align-items: start }
.candidate > .stack > h2:not(:first-child) { margin-top: 1rem }
.sealed { display: grid; gap: 0.5rem; justify-items: center; padding: 2.5rem 1.5rem; border-radius: var(--radius); background: var(--muted); text-align: center }
.sealed > svg { width: 2rem; height: 2rem; color: var(--primary-text) }
.sealed > p { max-width: 26rem }

/* Marks and standings */
.standing-untested { background: none; color: var(--muted-foreground); outline: 1px dashed; outline-offset: -1px }
.verdict { display: inline-flex; gap: 0.25rem; align-items: center; font-weight: 500 }
.skill-results { margin: 0; padding: 0; border: 1px solid var(--border); border-radius: var(--radius); background: var(--card); list-style: none }
.skill-results > li { display: grid; gap: 0.6rem; margin: 0; padding: 1rem 1.15rem }
.skill-results > li + li { border-top: 1px solid var(--border) }
.skill-heading { display: flex; gap: 1rem; justify-content: space-between; align-items: start }
.mark { display: grid; grid-template-columns: 10.5rem 3.75rem minmax(0, 1fr); gap: 0.15rem 0.75rem; align-items: start; line-height: 1.5rem }
.mark small { display: block; padding-block: 0.2rem; line-height: 1.1rem }
.advisory .verdict { color: var(--muted-foreground) }
.scorecard { display: grid; gap: 0.35rem }
.scorecard > * { margin-block: 0 }
.scorecard > p { margin-inline-start: 1.9rem }

/* Filling in a scorecard */
.scorecard-form { max-width: 48rem }
.scorecard-form .skill-heading { flex-wrap: wrap }
.scorecard-form .skill-heading > :first-child { flex: 1 1 16rem }
.choose-passed[aria-pressed=true] { background: var(--success); color: var(--background) }
.choose-failed[aria-pressed=true] { background: var(--destructive); color: var(--background) }

/* Panels and decisions */
.panel > button, .panel > form > button { width: 100% }
.panel > form + button { margin-top: -0.5rem }
.seats, .history { display: grid; gap: 0.85rem; margin: 0; padding: 0; list-style: none }
.seats > li, .history > li { display: grid; margin: 0 }
.seats > li > :not(:first-child) { margin-inline-start: 1.9rem }
.ways-out > button { flex: 1 }
.opt-outs, .my-no { overflow-wrap: anywhere }
.history { padding-top: 1rem; border-top: 1px solid var(--border) }
.record { display: grid; gap: 0.6rem; margin-top: 0.5rem; padding-inline-start: 0.75rem; border-inline-start: 2px solid var(--border); font-size: 0.8125rem; overflow-wrap: anywhere }
.record h3 { font-size: 0.875rem }
.record .skill-heading { align-items: center; margin-bottom: 0.2rem }
.recorded-mark { display: grid; grid-template-columns: minmax(0, 1fr) 3.25rem 5.5rem; gap: 0.5rem; align-items: start }
.recorded-mark > :last-child { text-align: end }

/* A job's board */
.tab-bar { display: flex; flex-wrap: wrap; gap: 0.75rem; justify-content: space-between; align-items: center }
.board { display: grid; grid-template-columns: repeat(auto-fit, minmax(14.5rem, 1fr)); gap: 0.75rem }
.lane { display: grid; grid-template-columns: minmax(0, 1fr); gap: 0.6rem; align-content: start; padding: 0.6rem; border-radius: calc(var(--radius) + 0.3rem); background: var(--secondary) }
.lane > h2 { display: flex; justify-content: space-between; padding: 0.25rem 0.4rem; font-size: 0.9rem }
.lane > p { padding: 0 0.4rem 0.5rem }
.count { color: var(--muted-foreground); font-variant-numeric: tabular-nums }
.comparison thead :is(th, th *) { white-space: normal }
.comparison thead th { vertical-align: bottom }
.comparison thead th:not(:has(button)) { padding-block: 0.3rem }

/* A card whose heading's link covers all of it. */
.tile { position: relative; display: grid; grid-template-columns: minmax(0, 1fr); gap: 0.5rem; align-content: start; padding: 0.9rem }
.tile:hover { border-color: var(--ring) }
.tile h3 a { color: inherit; text-decoration: none }
.tile h3 a::after { content: ""; position: absolute; inset: 0 }
.tile > * { margin: 0 }
.tile > .badge { justify-self: start }
.gap, .names { font-size: 0.8125rem }
.names { padding-top: 0.5rem; border-top: 1px solid var(--border) }
.coverage { position: relative; display: flex; gap: 3px }
.coverage > span { flex: 1; height: 0.55rem; border-radius: 3px }
.piece-passed { background: var(--success-mark) }
.piece-failed { background: var(--destructive) }
.piece-disputed { background: repeating-linear-gradient(135deg, var(--warning-mark) 0 4px, var(--warning-soft) 4px 6px) }
.piece-untested { border: 1px dashed var(--input) }

/* The first screen */
.home { display: grid; grid-template-columns: repeat(auto-fit, minmax(min(24rem, 100%), 1fr)); gap: 2rem 3rem; align-items: start }
.to-dos .button { min-width: 6.5rem }
.lane-counts { display: grid; grid-auto-flow: column; grid-auto-columns: 1fr; grid-template-columns: none; gap: 0.5rem; padding-top: 0.6rem; border-top: 1px solid var(--border) }
.lane-counts > div { display: flex; flex-direction: column-reverse; justify-content: start }
.lane-counts dt { color: var(--muted-foreground); font-size: 0.75rem }
.lane-counts dd { margin: 0; font-size: 1.4rem; font-weight: 600 }
.first-steps { display: grid; grid-template-columns: repeat(auto-fit, minmax(15rem, 1fr)); gap: 1rem; padding: 0; list-style: none }
.first-steps > li { margin: 0; counter-increment: step }
.first-steps > li::before { content: counter(step); color: var(--primary-text); font-size: 2rem; font-weight: 700 }

@media (max-width: 62rem) {
  .candidate { grid-template-columns: minmax(0, 1fr) }
  .candidate > aside { order: -1 }
}

@media (max-width: 40rem) {
  .profile > .avatar, .to-dos .avatar { display: none }
  .profile > hgroup { margin: 0 }
  .mark { grid-template-columns: 1fr auto }
  .mark > div { grid-column: 1 / -1 }
  .job-basics { grid-template-columns: 1fr }
  .skill-fields { grid-template-columns: 1fr auto; grid-auto-flow: dense }
  .skill-fields > :nth-child(2) { grid-column: 1 / -1 }
}
