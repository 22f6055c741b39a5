@import "stet/look";

@palette { color: #dcb35a; gray: warm }

:root {
  --gold: #dcb35a;
  --cream: #f7ecd4;
  --night: #150f1b;
  --font-heading: "Iowan Old Style", "Palatino Linotype", Palatino, Georgia, "Liberation Serif", serif;
  --font-sans: var(--font-heading);
  --font-size: 17px;
  --radius: 6px;
}

/* The gallery is always dark, whatever the device prefers, so that the glass glows. */
:root:has(.dark) {
  --background: var(--night);
  --foreground: var(--cream);
  --card: #211829;
  --popover: #211829;
  --muted: #2c2136;
  --secondary: #372a43;
  --accent: #372a43;
  --border: #41334c;
  --muted-foreground: #c0b1a6;
}

.gallery { max-width: 1480px; margin: 0 auto; padding: 16px 28px 24px }

.masthead { display: flex; flex-wrap: wrap; align-items: center; justify-content: space-between; gap: 10px 24px }
.masthead h1 { margin: 0; color: var(--gold); font-size: clamp(1.4rem, 3vw, 2.1rem); font-weight: 500; letter-spacing: 0.01em }
.masthead p { margin: 0; font-style: italic }

main { display: grid; grid-template-columns: minmax(0, 5fr) minmax(0, 7fr); gap: 32px; align-items: start; margin-top: 14px }

.exhibit > header { display: flex; flex-wrap: wrap; align-items: end; justify-content: space-between; gap: 4px 16px; margin-bottom: 8px }
/* Portraits and rows change places, so the browser mustn't scroll to hold one of them still. */
.exhibit [role="tabpanel"] { margin: 0; padding: 0; overflow-anchor: none }
.exhibit h2 { margin: 0; font-size: 1.4rem; font-weight: 500; overflow-wrap: anywhere }

.weighing { position: sticky; top: 12px }

/* In one column, the wall comes straight after the window, so that a drag can be seen to move it. */
@media (max-width: 860px) {
  .gallery { padding: 10px 12px 20px }
  main { grid-template-columns: minmax(0, 1fr); gap: 6px; margin-top: 8px }
  .weighing { display: contents }
  .weighing > svg { max-width: max(270px, 36vh); margin: 0 auto max(12px, 1.6vh) }
  .weighing > .sliders { order: 1 }
}

@media (max-width: 600px) {
  .masthead { justify-content: center; gap: 6px }
  .masthead p { display: none }
  .masthead .row { --gap: 6px }
  .masthead .row > button { padding-inline: 10px; font-size: 0.9rem }
  .exhibit h2 { font-size: 1.1rem }
  .exhibit [role="tablist"] { gap: 14px }
  .exhibit [role="tab"] { font-size: 0.9rem }
}

/* The box of pictures that opens from a contestant's portrait in the studio. */
.likenesses { display: grid; grid-template-columns: repeat(4, 72px); gap: 2px }
.likenesses [role="option"] { display: block; height: auto; padding: 4px }
.likenesses [role="option"]::before, .likenesses [role="option"]::after { display: none }
.likenesses [aria-selected="true"] { background: var(--gold) }
.likenesses [role="option"]:focus { outline: 2px solid var(--cream); outline-offset: -2px }
