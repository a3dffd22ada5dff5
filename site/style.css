@import "stet/look";

/* A control room keeps color for what needs attention, so the rest is steel blue and gray. */
@palette { color: #1f6391; gray: cool }

:root {
  --radius: 6px;
  --font-mono: ui-monospace, "SF Mono", Menlo, Consolas, monospace;
  --alarm: light-dark(#b91c1c, #f87171);
  --caution: light-dark(#a15c07, #fbbf24);
}

/* The frame */
.shell > header { background: #14222e; color: var(--foreground) }
.shell > header nav a:is(:hover, [aria-current]) { background: #ffffff1f }
.account { height: auto; padding-block: .25rem; text-align: start; line-height: 1.2 }
.account small { display: block; color: var(--muted-foreground); font-weight: 400 }

/* Parts that several screens use */
.tag { font-family: var(--font-mono); font-weight: 650; overflow-wrap: anywhere }
.stats { margin-bottom: 1.75rem }
.stats dd { font-variant-numeric: tabular-nums }
.time { font-variant-numeric: tabular-nums }
.two-lines { padding-block: .25rem; overflow-wrap: anywhere }
.two-lines > small { display: block; white-space: normal; color: var(--muted-foreground) }
.sheet { max-width: 44rem }
.sheet h2 { font-size: 1rem }
fieldset.bare { --gap: .625rem; margin: 0; padding: 0; border: 0 }
dialog.entry { width: 30rem }
.fields { display: grid; grid-template-columns: repeat(auto-fit, minmax(9rem, 1fr)); gap: 1rem }

/* The ranking has so many columns that they sit closer, to leave room for the defects. */
@media (min-width: 40.01rem) {
  .ranking :is(th, td):not(:first-child) { padding-inline: .5rem }
  .ranking td.wrap { min-width: 6rem }
  .ranking td:nth-child(3) { min-width: 10rem }
}

/* A tablet has no room for them in one line, so a repair's figures go on a line below its name.
   Up to 48rem, the table draws cards by itself. */
@media (min-width: 48.01rem) and (max-width: 74.99rem) {
  .ranking :is(table, thead, tbody) { display: block }
  .ranking tr { display: grid; grid-template-columns: 1.75rem 4.75rem 2.25rem repeat(4, 1fr) minmax(6.75rem, 1fr) 1fr }
  .ranking tr > :is(th, td):nth-child(n) { width: auto; min-width: 0; height: auto; padding-block: .5rem; white-space: normal }
  .ranking td { box-shadow: none; overflow-wrap: anywhere }
  .ranking tr > :is(th, td):nth-child(n + 2):nth-child(-n + 4) { padding-bottom: 0; border-bottom: 0 }
  .ranking tr > :first-child { grid-row: span 2 }
  .ranking tr > :only-child { grid-column: 1 / -1 }
  .ranking tr > :nth-child(3) { grid-column: 3 / 8 }
  .ranking tr > :nth-child(4) { grid-column: 8 / 10 }
  .ranking tr > :nth-child(5) { grid-column: 2 / 4 }
  .ranking .two-lines:first-child { padding-top: 0 }
  .ranking th { align-content: end }
  .ranking th button, .ranking th button * { height: auto; white-space: normal; text-align: inherit }

  /* Otherwise a long name would make the top bar, and so the whole page, wider than the screen. */
  .account .wide-only { max-width: 11vw; overflow: hidden; text-overflow: ellipsis }
}

@media (min-width: 48.01rem) and (max-width: 56rem) {
  .shell > header nav svg { display: none }
}

/* Signing in */
.sign-in { width: 100%; max-width: 24rem; margin-inline: auto }
main > .sign-in { margin-top: 10vh }
.sign-in > svg { width: 2.5rem; height: 2.5rem; color: var(--primary-text) }
.signed-out { visibility: hidden }
.sign-in-again { width: 26rem; border: 0; background: none; box-shadow: none }
.sign-in-again[open] { display: grid; gap: 1rem }
.sign-in-again > .row { order: -1 }
.sign-in-again::backdrop { background: var(--background) }

@media (max-width: 40rem) {
  .shell .brand { font-size: .875rem; white-space: nowrap }
  .account { padding-inline: 0 }
  .stats { row-gap: .75rem; margin-bottom: 1.25rem }
  .stats dd:first-of-type { font-size: 1.25rem }
}

@media print {
  .shell > header { display: none }
}
