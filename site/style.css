@import "stet/look";

@palette { color: #e9b44c; gray: warm }

:root { --font-size: 14px; --font-heading: Georgia, "Times New Roman", serif; }

main { position: fixed; inset: 0; display: grid; grid-template: auto 1fr auto / 100%; background: #11170f; }
main > header, main > footer { display: flex; align-items: center; gap: 0.4rem 0.9rem; padding: 0.45rem 1rem; }
main > * > p { margin: 0; line-height: 1.2; }

h1 { margin: 0; font-size: 1.35rem; font-style: italic; font-weight: 500; color: #f7d183; white-space: nowrap; }

.stage { position: relative; display: grid; place-items: center; overflow: hidden; }
canvas { position: absolute; inset: 0; width: 100%; height: 100%; touch-action: none; cursor: crosshair; }

.tools { flex: none; }
.tools [aria-pressed="true"] { background: #f7d183; color: #2a1c05; }
.hint { flex: 1; color: #e8dfc8; }

.toasts { --toasts-inset: auto 1rem 4.5rem auto; }
