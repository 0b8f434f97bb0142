@import "stet/look";

@palette { color: #e0964a; gray: warm }

:root { --font-heading: Georgia, "Iowan Old Style", serif; --radius: 10px; }

html, body { margin: 0; height: 100%; overflow: hidden; background: #3a1d0e; }
canvas { position: fixed; inset: 0; width: 100%; height: 100%; touch-action: none; cursor: crosshair; }
canvas.look { cursor: grab; }

.panel {
  padding: 0.75rem 1rem;
  border-radius: 14px;
  color: #f6e9d6;
  background: rgb(32 17 10 / 88%);
  box-shadow: 0 4px 18px rgb(20 8 0 / 40%);
}

.notice { position: fixed; top: 45%; left: 50%; translate: -50% -50%; }

/* The gaps between the toolbar's parts belong to the wood. */
.toolbar { position: fixed; inset: auto 0 1rem; display: grid; justify-items: center; gap: 0.4rem; pointer-events: none; }
.toolbar .panel { padding: 0.4rem; flex-wrap: nowrap; --gap: 0.25rem; pointer-events: auto; }
.hint { margin: 0; padding: 0.15rem 0.8rem; border-radius: 1rem; font-size: 0.85rem; color: #f6e9d6; background: rgb(32 17 10 / 72%); }
