.reference { display: grid; grid-template-columns: minmax(0, 1fr); gap: 10px; margin-top: 6px; padding: 6px 16px 16px; }
.plan-title { margin-bottom: 8px; }

.about { display: grid; grid-template-columns: repeat(auto-fit, minmax(260px, 1fr)); gap: 16px 32px; }
.about h3 { margin: 6px 0; color: var(--brass); font: 1.2rem var(--font-heading); }
.about p { color: #c3d1de; line-height: 1.55; }
