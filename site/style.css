@import "stet/look";

@palette { color: #3fb6f5; gray: cool }

:root {
  --font-size: 0.875rem;
  --spacing: 3.5px;
  --background: #0c1122;
  --panel: #111830;
  --border: #232c4a;
  --water: #4cc4f5;
  --short: #ffa24c;
  --skipped: #ff7a7a;
}
