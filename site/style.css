@import "stet/look";
@import "./styles/frame.css";
@import "./styles/choices.css";
@import "./styles/board.css";
@import "./styles/sample.css";
@import "./styles/practice.css";
@import "./styles/chart.css";
@import "./styles/install.css";

@palette { color: #0f6f62; gray: warm }

:root {
  --radius: 8px;
  --font-heading: "Iowan Old Style", "Palatino Linotype", Palatino, Georgia, serif;
  --font-keys: ui-sans-serif, system-ui, "Segoe UI", "DejaVu Sans", sans-serif;

  --desk: #f6f2ea;
  --sheet: #fffefb;
  --deck: #2c3836;
  --key-face: #fffdf8;
  --control-face: #d9d4c8;
  --glow: #3cc8ff;

  /* Green is for what's new, amber for what waits or costs a press, and red for what's disturbed. */
  --new-ink: #075e4d;
  --new-tint: #cdf0e1;
  --wait-ink: #7a4700;
  --wait-tint: #ffe2a3;
  --harm-ink: #a3202c;
  --harm-tint: #ffd9d5;
}

@media screen and (prefers-color-scheme: dark) {
  :root {
    --desk: #171614;
    --sheet: #211f1c;
    --deck: #0c0c0b;
    --key-face: #3a3834;
    --control-face: #2c2a27;
    --new-ink: #8be8cd;
    --new-tint: #17463b;
    --wait-ink: #ffd27d;
    --wait-tint: #57400f;
    --harm-ink: #ffb3b1;
    --harm-tint: #5a2326;
  }
}

@media print {
  :root { --desk: white; --sheet: white; --deck: white; --key-face: white; --control-face: #f1f0ed }
}
