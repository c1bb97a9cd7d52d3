@import "stet/look";

/* A bottle-green binding, around cream pages. */
@palette { color: #25573f; gray: warm }

:root {
  --font-heading: "Iowan Old Style", "Palatino Linotype", Palatino, Georgia, "Liberation Serif", serif;
  --radius: 6px;
  --background: light-dark(#f4ecd9, #191713);
  --card: light-dark(#fffbee, #23201a);
  --popover: light-dark(#fffbee, #29251e);
  --muted: light-dark(#f7f0dd, #2b271f);
  --secondary: light-dark(#f5edd8, #302b22);
  --accent: light-dark(#f1e7d0, #342f25);
  --border: light-dark(#e0d5b9, #3c372c);
  --binding: light-dark(#1f4634, #16291f);
  --rule: light-dark(#d3dfe3, #333a3b);
  --red-rule: light-dark(#e0a79b, #6b3f38);
  --late-ink: light-dark(#27519b, #9ab8f0);
  --gilt: #f3e6c0;
}

h1 { font-size: 1.9rem }
h2 { font: 600 1.25rem/1.3 var(--font-heading) }
.columns { align-items: start }
/* Plain buttons are nearly the color of the paper, so they need an edge. */
:is(main, dialog) :is(button, .button):not(.primary, .danger, .ghost, .link, [role], table *) { border: 1px solid var(--border); box-shadow: 0 1px 0 var(--border) }
main > header :is(button, .button):not(.primary, :hover) { background: var(--card) }
.short-form { max-width: 26rem }

.shell > header { background: var(--binding); color: var(--gilt); border-bottom: 3px double #b99c55 }
.shell > header :is(.brand, .brand svg, .me, button) { color: var(--gilt) }
.shell > header button:hover { background: #ffffff1f }
.shell > header .brand { font: 600 1.25rem var(--font-heading); min-width: 0 }
.shell > header .brand span { overflow: hidden; text-overflow: ellipsis; white-space: nowrap }
.shell > header nav { background: var(--binding) }
.shell > header nav a, .shell > header nav a svg { color: var(--gilt) }
.shell > header nav a:is(:hover, [aria-current]) { background: #ffffff1f }
.shell > header :focus-visible { outline-color: var(--gilt) }
.me { display: flex; align-items: center; gap: .5rem; text-decoration: none }

a.row-link { color: var(--primary-text); font-weight: 600; text-decoration: underline }
form p { margin: 0 }
.remark { padding-inline-start: .6rem; border-inline-start: 2px solid var(--border); white-space: pre-wrap; overflow-wrap: anywhere }

/* A card that lists questions or settlements. */
.records { display: grid; grid-template-columns: minmax(0, 1fr); gap: .5rem; align-content: start }
.records :is(h2, p, ul, li) { margin: 0 }
.records h2 { font-size: 1.1rem }
.records small { color: var(--muted-foreground) }
.records ul { list-style: none; padding: 0; max-width: none }
.records li { display: grid; justify-items: start; gap: .25rem; padding: .6rem 0; border-top: 1px solid var(--rule) }

dialog.entry { width: 30rem }

.doorway { width: 100%; max-width: 30rem; margin-inline: auto; padding: 10vh 1rem 2rem }
.sign-in { width: 100%; max-width: 24rem; margin-inline: auto; border-inline-start: .75rem solid var(--binding) }
.sign-in hgroup svg { width: 2.25rem; height: 2.25rem; color: var(--primary-text) }
.signed-out { visibility: hidden }
.sign-in-again { width: 26rem; border: 0; background: none; box-shadow: none }
.sign-in-again[open] { display: grid; gap: 1rem }
.sign-in-again > .row { order: -1 }
.sign-in-again::backdrop { background: var(--background) }
