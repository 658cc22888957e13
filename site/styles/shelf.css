.shelf { display: grid; grid-template-columns: minmax(0, 1fr); gap: 10px; margin-top: 6px; outline: none; }
.shelf > header { display: flex; flex-wrap: wrap; align-items: center; gap: 8px 16px; }
.shelf > header input { flex: 1; width: auto; min-width: 120px; max-width: 360px; }
.shelf-time { font-weight: 600; }
.empty-shelf { padding: 28px; border-style: dashed; color: var(--faint); text-align: center; }

/* Up to three routes get larger charts. */
.cards {
  --card-width: 380px;
  display: grid;
  grid-template-columns: repeat(auto-fill, minmax(min(var(--card-width), 100%), 1fr));
  gap: 14px;
}

.cards:has(> :nth-child(4)) { --card-width: 290px; }

.saved { position: relative; display: flex; flex-direction: column; overflow: hidden; }
.saved.beaten { border-color: #a87b2a; }
.saved.beaten .figures dd { color: var(--faint); }
.saved[aria-current="true"] { outline: 2px solid var(--brass); }
.saved header { display: flex; align-items: center; gap: 10px; padding: 6px 8px 6px 12px; }
.saved .letter { margin: 0; color: var(--brass); font-size: 1.3rem; }
.saved .origin { flex: 1; color: var(--faint); font-size: 0.85rem; line-height: 1.1; }

/* These lie over the small chart's corners, so that the cards stay level with each other. */
.open-mark, .unstored-mark {
  position: absolute;
  top: 52px;
  left: 8px;
  padding: 1px 8px;
  border-radius: 6px;
  background: var(--brass);
  color: var(--night);
  font-size: 0.8rem;
  font-weight: 600;
}

.unstored-mark { left: auto; right: 8px; background: var(--danger-ink); }

.saved .profile { width: calc(100% - 24px); height: 40px; margin: 6px 12px 4px; color: inherit; }
.saved .report { margin-inline: 12px; }
.saved .figures { padding: 8px 12px 0; }
.saved .figures dd { font-size: 1.2rem; }
.saved .safe-range { padding: 8px 12px 0; }
.saved .worst { padding-inline: 12px; }
.standing { padding: 8px 12px 12px; color: var(--faint); font-size: 0.85rem; line-height: 1.6; }
