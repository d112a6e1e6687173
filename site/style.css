@import "stet/look";
@import "./window_sizes.css";

@palette { color: #f2a65a; gray: cool }

/* The room is dark, as a public aquarium's is, whatever the device prefers. */
:root {
  --deep: #06182a;
  --panel: #0c2439;
  --line: #1e3d56;
  --foam: #eaf4f6;
  --mist: #9db7c6;
  --gold: #ffd27d;
  --rose: #ff9db0;
  --leaf: #8fe0a6;

  --background: var(--deep);
  --card: var(--panel);
  --popover: light-dark(#fff, #12304a);
  --secondary: light-dark(#f4f7f9, #132c43);
  --muted: light-dark(#f4f7f9, #132c43);
  --accent: light-dark(#f4f7f9, #16324a);
  --border: var(--line);
  --muted-foreground: var(--mist);
  --font-size: 15px;
  --font-heading: "Iowan Old Style", "Palatino Linotype", Palatino, Georgia, "Liberation Serif", serif;
}

h1, h2, h3 { margin: 0; font-weight: 500; letter-spacing: 0 }
p { margin: 0 }
