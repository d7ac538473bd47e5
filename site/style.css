@import "stet/look";

@palette { color: #6545e8 }

:root {
  --font-size: 14px;
  --pin: #6545e8;
  --mount: light-dark(#dddbe8, #5b5a6b);
  --bench: light-dark(#ecebf3, #131219);
  --check-light: light-dark(#fafafc, #4d4c5a);
  --check-dark: light-dark(#ebebf1, #454452);
}

.workshop {
  display: grid;
  grid-template:
    "top   top   top" auto
    "tools stage checks" minmax(0, 1fr) / 15rem minmax(0, 1fr) 19rem;
  height: 100dvh;
  min-height: 34rem;
  background: var(--card);
}

/* The page mustn't scroll under a stroke. Where it can scroll, its scrollbar's room is kept meanwhile. */
html:has(.workshop.dragging) { overflow: hidden }

@media (width < 60rem) or (height < 34rem) {
  html { scrollbar-gutter: stable }
}

.workshop.dropping { outline: none }

.workshop.dropping::after {
  content: "Drop a PNG to import it";
  position: fixed;
  inset: 0.5rem;
  display: grid;
  place-content: center;
  border: 3px dashed var(--primary);
  border-radius: var(--radius);
  background: color-mix(in srgb, var(--card) 85%, transparent);
  font-size: 1.5rem;
  pointer-events: none;
}

.tools { grid-area: tools; border-inline-end: 1px solid var(--border) }
.checks { grid-area: checks; border-inline-start: 1px solid var(--border) }

aside { overflow-y: auto }
aside section { display: grid; gap: 0.6rem; align-content: start; padding: 0.9rem 1rem }
aside section + section { border-top: 1px solid var(--border) }
aside header { display: flex; align-items: center; justify-content: space-between }

aside h2 {
  margin: 0;
  color: var(--muted-foreground);
  font-size: 0.72rem;
  font-weight: 650;
  letter-spacing: 0.07em;
  text-transform: uppercase;
}

.transparent {
  background: repeating-conic-gradient(#c9c8d6 0 25%, #fff 0 50%) 0 0 / 50% 50%;
}

.hex { font-family: ui-monospace, monospace }

dialog.roomy { width: min(56rem, 100% - 1.5rem); max-width: none }
dialog.roomy.slim { width: min(34rem, 100% - 1.5rem) }
dialog.roomy h2 { margin: 0 }

/* The focus starts here, which would otherwise scroll a dialog's choices off a phone's screen. */
dialog.roomy > footer {
  position: sticky;
  bottom: 0;
  display: flex;
  flex-wrap: wrap;
  justify-content: end;
  gap: 0.5rem;
  background: var(--popover);
  box-shadow: 0 0.5rem 0 1rem var(--popover);
}

dialog.roomy > :not(footer) * { scroll-margin-bottom: 8rem }

@media (width < 60rem) {
  .workshop {
    grid-template: "top top" auto "stage stage" auto "tools checks" 1fr / 1fr 1fr;
    height: auto;
    min-height: 100dvh;
  }

  .checks { border: 0 }
}

@media (width < 36rem) {
  .workshop { grid-template: "top" "stage" "tools" "checks" / minmax(0, 1fr) }
  .tools { border: 0; border-bottom: 1px solid var(--border) }
}
