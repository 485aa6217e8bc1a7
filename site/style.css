@import "stet/look";
@import "./art.css";
@import "./page.css";
@import "./timeline.css";
@import "./prizes.css";
@import "./dialogs.css";
@import "./workshop.css";
@import "./narrow.css";

@palette { color: #c23d62; gray: warm }

:root {
  --font-heading: "Iowan Old Style", "Palatino Linotype", Georgia, serif;
  --radius: 10px;
  --paper: light-dark(#fbf3e2, #221b18);
  --leaf: light-dark(#fffdf7, #322824);
  --edge: light-dark(#e4d3b4, #54443c);
  --good: light-dark(#23703a, #8fdc9f);
  --new: light-dark(#7b57d6, #a78bf5);
  --gold: light-dark(#96600a, #ffce57);
  --cut: light-dark(#c22d2d, #ff9189);
}
