@import "stet/look";

@palette { color: #3fb6f5; gray: cool }

/* The page is dark on a screen, as a fountain show is. The light colors are for paper. */
:root {
  --font-size: 0.875rem;
  --spacing: 3.5px;
  --background: light-dark(#fff, #0c1122);
  --panel: #111830;
  --popover: light-dark(#fff, #141c38);
  --card: light-dark(#fff, #111830);
  --muted: light-dark(#f2f4f9, #182140);
  --secondary: light-dark(#f2f4f9, #1f294a);
  --accent: light-dark(#f2f4f9, #242f54);
  --muted-foreground: light-dark(#4d5670, #a5afcd);
  --border: #232c4a;
  --water: #4cc4f5;
  --pin: #e6cf8a;
  --short: #ffa24c;
  --skipped: #ff7a7a;
}

/* The checks beside the tracks each give a verdict, and then list the cues that are to blame. */
.check { display: grid; gap: 0.5rem; padding: 0.75rem 1rem }
.check p { margin: 0 }
.verdict { display: flex; align-items: center; gap: 0.4rem; color: #6fe0b0; font-weight: bold }
.verdict.trouble { color: var(--short) }
.findings { margin: 0 -0.5rem; padding: 0; list-style: none }
.findings li { margin: 0 }
.findings button {
  display: block;
  width: 100%;
  padding: 0.3rem 0.5rem;
  border-radius: var(--radius);
  font-size: 0.8rem;
  text-align: start;
  white-space: normal;
}
.findings button:hover { background: #ffffff10 }
.findings small { display: block; color: var(--short); font-size: 0.75rem }
.findings .skipped { color: var(--skipped) }
[role="tab"] { flex: 1; justify-content: center }

/* On a phone, the schedule's shortfalls would otherwise wrap into a very tall row. */
td.wrap { min-width: 16rem }
