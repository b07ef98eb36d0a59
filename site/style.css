@import "stet/look";

@palette { color: #1f6b62; gray: warm }

:root {
  --radius: 10px;
  --font-heading: "Iowan Old Style", "Palatino Linotype", Georgia, "Liberation Serif", serif;

  --paper: light-dark(#f6f2ea, #171614);
  --sheet: light-dark(#fffdf9, #22201d);
  --floor: light-dark(#ebe4d6, #302d28);
  --rule: light-dark(#dcd3c2, #454038);

  /* Teal is guaranteed time, amber is a shortened visit, and violet is what's made up for one. */
  --teal: light-dark(#1f6b62, #6cc4b6);
  --teal-wash: light-dark(#d5e9e3, #1f3a36);
  --amber: light-dark(#94500a, #f0b262);
  --amber-wash: light-dark(#fbe6c4, #45310f);
  --violet: light-dark(#5d459c, #bdaaf2);
  --violet-wash: light-dark(#eae3f8, #322a4b);
  --red: light-dark(#a5332a, #f39a90);
  --red-wash: light-dark(#f9dfdb, #482320);
}

html, body { background: var(--paper); font-variant-numeric: tabular-nums }

h1, h2, h3, p, ul, ol, dl, dd { margin: 0 }
h2 { font-family: var(--font-heading); font-size: 1.3rem }

/* The look's gray buttons would sink into the paper. Buttons of the ready-made parts have classes of their own. */
button:is(:not([class], [role]), .small:not(.primary), .icon:not(.ghost)) {
  border: 1px solid var(--rule);
  background: var(--sheet);

  &:enabled:hover { background: var(--floor) }
}

.bare { list-style: none; padding: 0 }

.panel {
  background: var(--sheet);
  border: 1px solid var(--rule);
  border-radius: 14px;
  padding: 1rem;
}

.heading {
  display: flex;
  flex-wrap: wrap;
  align-items: center;
  justify-content: space-between;
  gap: .25rem 1rem;
  min-height: 2.25rem;
  margin-bottom: .6rem;
}

.tag {
  display: inline-flex;
  align-items: center;
  gap: .25em;
  padding: .1em .55em;
  border-radius: 1em;
  background: var(--floor);
  font-size: .78rem;
  font-weight: 500;
}
.tag.teal { background: var(--teal-wash); color: var(--teal) }
.tag.amber { background: var(--amber-wash); color: var(--amber) }
.tag.violet { background: var(--violet-wash); color: var(--violet) }
.tag.red { background: var(--red-wash); color: var(--red) }
.tags { display: flex; flex-wrap: wrap; gap: .25rem }

.ticket {
  display: inline-grid;
  flex: none;
  place-items: center;
  min-width: 1.9em;
  height: 1.9em;
  border: 1.5px solid currentColor;
  border-radius: .45em;
  font-weight: 700;
}

.field-row {
  display: grid;
  grid-template-columns: repeat(auto-fit, minmax(8rem, 1fr));
  align-items: start;
  gap: .75rem;
}

.ledger { --background: var(--sheet); grid-template-columns: minmax(0, 1fr); max-width: 76rem; margin-inline: auto }

/* The look only covers the page behind a printed dialog, which would leave other families' names in a slip's PDF. */
@media print {
  body:has(dialog.party) :not(dialog.party, dialog.party *, :has(dialog.party)) { display: none !important }
}
