@import "stet/look";

@palette { color: #4f46c8 }

:root {
  --radius: 10px;
  --felt: radial-gradient(ellipse at 50% 25%, #3d3a94, #1f1d55);
  --gold: #fcc849;
  --fits: #15835a;
  --tint: color-mix(in oklab, var(--primary-text) 11%, var(--card));
}

/* A size, drawn as a small card. */
.size-chip { display: inline-grid; place-items: center; flex: none; min-width: 1.9rem; height: 2.2rem; padding-inline: .2rem; border: 1px solid var(--border); border-radius: 6px; background: var(--card); font-size: .8rem; font-weight: 700 }

/* An avatar and a name. */
.person { display: inline-flex; align-items: center; gap: .5rem; color: inherit; text-decoration: none }

.flow > section { border-top: 1px solid var(--border) }

/* A question can have a long address in it. */
dialog { overflow-wrap: anywhere }

.brand { min-width: 0 }
.team-name { max-width: 40vw; overflow: hidden; text-overflow: ellipsis; white-space: nowrap }

.sign-in { width: 100%; max-width: 24rem; margin-inline: auto }
.signed-out { visibility: hidden }
.sign-in-again { width: 26rem; border: 0; background: none; box-shadow: none }
.sign-in-again[open] { display: grid; gap: 1rem }
.sign-in-again > .row { order: -1 }
.sign-in-again::backdrop { background: var(--background) }
fieldset[name=code] { display: contents }
