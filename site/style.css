@import "stet/look";
@import "./styles/frame.css";
@import "./styles/map.css";
@import "./styles/panel.css";
@import "./styles/chart.css";
@import "./styles/sizes.css";

@palette { color: #2f7050; gray: warm }

:root {
  --font-size: 14px;
  --overflow: light-dark(#c92a2a, #ff7b72);
  --tight: light-dark(#d98a00, #f0b849);
}

/* Each site has a color, which its entrances, its walks and its card share. None is red, since that
   means trouble. */
[data-color="0"] { --site: #1f74c4 }
[data-color="1"] { --site: #b45f06 }
[data-color="2"] { --site: #8250c8 }
[data-color="3"] { --site: #0b8577 }
[data-color="4"] { --site: #b83a8c }
[data-color="5"] { --site: #5f8010 }
[data-color="6"] { --site: #4b55b5 }
[data-color="7"] { --site: #856046 }
