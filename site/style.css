@import "stet/look";

@palette { color: #2f9e77 }

:root {
  --font-heading: "Iowan Old Style", "Palatino Linotype", Palatino, Georgia, "Liberation Serif", serif;
}

.game {
  display: grid;
  height: 100dvh;
  background:
    radial-gradient(70% 70% at 8% 0%, #232a5c, transparent),
    radial-gradient(60% 70% at 95% 100%, #2b1742, transparent),
    #080b1c;
}
