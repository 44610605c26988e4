@import "stet/look";

@palette { color: #1f5c4a; gray: warm }

:root {
  --font-size: 15px;
  --font-heading: "Iowan Old Style", "Palatino Linotype", Palatino, Georgia, "Liberation Serif", serif;

  /* These three mean the same wherever they're drawn. */
  --pledged: light-dark(#1f6b54, #5cc4a0);
  --named: light-dark(#ecc15f, #c79a35);
  --missing: light-dark(#b4432b, #f0917a);
  --missing-fill: color-mix(in srgb, var(--missing) 22%, var(--card));
  --missing-soft: color-mix(in srgb, var(--missing) 7%, var(--card));
}

h1 { font-size: 2rem; overflow-wrap: anywhere }
h2 { font-family: var(--font-heading); font-size: 1.35rem }

.brand { display: inline-flex; align-items: center; gap: .6rem; font: 700 1.2rem var(--font-heading); color: inherit; text-decoration: none }
.logo { width: 1.75rem; height: auto }
.logo .pledged { fill: var(--pledged) }
.logo .named { fill: var(--named) }
.logo .missing { fill: none; stroke: var(--missing); stroke-dasharray: 2 1.2 }

/* Fields that sit side by side where there's room. */
.fields { display: grid; grid-template-columns: repeat(auto-fit, minmax(11rem, 1fr)); gap: 1rem; align-items: start }

/* A hint keeps its line while it's blank, so that the form doesn't jump. */
.hint { display: block; min-height: 1lh; margin-top: .25rem; white-space: normal }

/* A name, with a line about it underneath. */
.titled { display: grid; justify-items: start; min-width: 0; overflow-wrap: anywhere }
.titled > a { color: inherit; font-weight: 600; text-decoration: none }
.titled > a:hover { text-decoration: underline }
.titled > small { color: var(--muted-foreground); font-weight: 400; white-space: normal }

.refusal { padding: 4rem 1.5rem; place-items: center; text-align: center }
.refusal .logo { width: 4rem }

.welcome { display: flex; flex-wrap: wrap; gap: 2rem 5rem; align-items: center; place-content: center; min-height: 100dvh; padding: 1.5rem }
.welcome > .stack { max-width: 26rem }
.welcome .logo { width: 7rem }
.welcome h1 { font-size: 2.75rem; line-height: 1.1 }
.sign-in { width: 100%; max-width: 24rem }
.signed-out { visibility: hidden }
.sign-in-again { width: 26rem; border: 0; background: none; box-shadow: none }
.sign-in-again[open] { display: grid; gap: 1rem }
.sign-in-again > .row { order: -1 }
.sign-in-again::backdrop { background: var(--background) }
