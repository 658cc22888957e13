/* The page is always dark, like a ship's bridge at night. */
:root {
  --font-size: 15px;
  --font-heading: "Iowan Old Style", "Palatino Linotype", Palatino, Georgia, serif;
  --night: #07111c;
  --panel: #0d1b2a;
  --edge: #1e3348;
  --ink: #e9f0f6;
  --faint: #97abbe;
  --brass: #f1cf8a;
  --danger-ink: #ff7b6b;
}

/* The look's controls and tables take the sea's blues in place of its grays. */
:root {
  --background: light-dark(#fff, #0d1b2a);
  --card: light-dark(#fff, #0d1b2a);
  --popover: light-dark(#fff, #14273a);
  --muted: light-dark(#fff, #122538);
  --secondary: light-dark(#fff, #162a3f);
  --accent: light-dark(#fff, #1a3048);
  --input: light-dark(#767676, #7890a6);
  --border: var(--edge);
}

html, body { background: var(--night); }

main {
  display: grid;
  grid-template-columns: minmax(0, 1fr);
  gap: 14px;
  max-width: 1560px;
  margin: 0 auto;
  padding: 14px 20px 40px;
  background: var(--night);
  color: var(--ink);
  font-variant-numeric: tabular-nums;
}

h1 { margin: 0; color: var(--brass); font-size: 1.75rem; font-weight: 500; }
h2 { margin: 0; font: 1.35rem var(--font-heading); }
p { margin: 0; }

.masthead {
  display: flex;
  flex-wrap: wrap;
  align-items: center;
  justify-content: space-between;
  gap: 10px 24px;
}

.settings { display: flex; flex-wrap: wrap; align-items: center; gap: 8px 16px; }
.settings label { display: flex; align-items: center; gap: 8px; color: var(--faint); font-weight: 400; }
.settings select { width: auto; border-color: #3b5873; background-color: var(--panel); color: var(--ink); }

.bridge {
  display: grid;
  grid-template-columns: minmax(0, 1fr) clamp(330px, 29%, 430px);
  gap: 14px;
}

/* Toasts stand to the left of the side panel, since they'd hide its buttons. */
@media (min-width: 861px) {
  .toasts { --toasts-inset: auto calc(max(0px, 50vw - 780px) + clamp(330px, 29vw, 430px) + 48px) 16px auto; }
}

/* A larger chart pushes the hour slider down to there, but has room for them beside "Plot your own". */
@media (min-width: 1200px) {
  .toasts { --toasts-inset: 62px auto auto calc(max(0px, 50vw - 780px) + 172px); }
}

.panel {
  border: 1px solid var(--edge);
  border-radius: 12px;
  background: var(--panel);
}
