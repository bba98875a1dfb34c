@import "stet/look";
@import "./styles/layout.css";
@import "./styles/figures.css";
@import "./styles/stage.css";
@import "./styles/performance.css";
@import "./styles/sound_check.css";
@import "./styles/backstage.css";
@import "./styles/cast.css";
@import "./styles/album.css";

@palette { color: #b93a26; gray: warm }

:root {
  --font-heading: "Iowan Old Style", "Palatino Linotype", Palatino, Georgia, "Liberation Serif", serif;
  --paper: light-dark(#f6ecd9, #241c1e);
  --sheet: light-dark(#fffaf0, #302629);
  --ink: light-dark(#2b1d1a, #f6ecd9);
  --faint-ink: light-dark(#6d5a50, #c4b3a6);
  --rule: light-dark(#dccbb0, #4d3f40);
}

html, body { background: var(--paper); color: var(--ink) }
