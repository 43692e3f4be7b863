@import "stet/look";

@palette { color: #cf3f2c; gray: warm }

/* The page is a green cutting mat with paper on it, whether the device is set to light or dark. */
:root {
  color-scheme: light;
  --font-heading: "Iowan Old Style", "Palatino Linotype", Palatino, Georgia, "Liberation Serif", serif;
  --mat: #1f5449;
  --mat-dark: #143a33;
  --chalk: #c6e2d6;
  --paper-front: #f8f0d9;
  --paper-back: #f6d9d0;
  --ink: #33302e;
  --faded-ink: #6b6350;
  --red: #d8412d;
  --gold: #ffcd4a;
  --green: #27894f;
}

body { background: var(--mat-dark); color: var(--paper-front); }
