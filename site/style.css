@import "stet/look";

@palette { color: #0d7a5f; gray: cool }

:root {
  --font-size: 14px;
  --radius: 8px;

  --green: light-dark(#12a150, #35d07f);
  --amber: light-dark(#f2ac0c, #f7c13d);
  --red: light-dark(#dc4040, #ef5d5d);
  --forward: light-dark(#0f9463, #43d69b);
  --backward: light-dark(#2676d9, #6ab0ff);
  --marked: light-dark(#7a3fd1, #c19bff);
  --drift: light-dark(#9a5b00, #f0b054);
  --fault: light-dark(#c02a2a, #ff8b8b);
  --paper: light-dark(#ffffff, #141a20);
  --desk: light-dark(#f4f6f5, #0e1317);
  --asphalt: #18222b;
}

h2 { font-size: 1rem; margin: 0 }
h3 { font-size: 0.9rem; margin: 0 }
h3:has(> svg) { display: flex; align-items: center; gap: 8px }

body { overflow-wrap: break-word }

/* A name's tooltip lies over the chart's next row, which has to stay within reach. */
body:has(.chart:hover) .tip { pointer-events: none }

/* A refusal to line up can name many runs. */
.toast { align-items: safe center; max-height: 50dvh; overflow-y: auto }

.hint { margin: 0; color: var(--muted-foreground); font-size: 0.8rem; line-height: 1.45 }
.heading { display: flex; flex-wrap: wrap; align-items: center; gap: 6px }
.heading > :first-child { margin-inline-end: auto }

.panel {
  display: flex;
  flex-direction: column;
  gap: 10px;
  min-width: 0;
  padding: 12px 14px;
  border: 1px solid var(--border);
  border-radius: 12px;
  background: var(--paper);
}

.fields {
  display: grid;
  grid-auto-columns: minmax(0, 1fr);
  grid-auto-flow: column;
  align-items: end;
  gap: 8px;
}

.fields label { gap: 2px; min-width: 0; font-size: 0.78rem; white-space: nowrap }
.fields :is(input, select, .input) { width: 100%; min-width: 0 }
input:invalid { color: var(--fault) }

.notes { margin: 0; padding: 0; list-style: none }
.notes > li { margin: 0 }

.note {
  display: grid;
  grid-template-columns: 24px minmax(0, 1fr);
  gap: 0;
  padding-block: 4px;
  line-height: 1.35;
  text-align: start;
  overflow-wrap: anywhere;
}

.note svg {
  grid-row: span 2;
  align-self: start;
  margin-top: 1px;
  color: var(--tone, var(--muted-foreground));
}

.note b { font-size: 0.86rem; font-weight: 600 }
.note small { color: var(--muted-foreground); font-size: 0.78rem; text-wrap: pretty }
