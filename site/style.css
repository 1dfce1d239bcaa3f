@import "stet/look";

@palette { color: #e3a83b; gray: warm }

:root {
  color-scheme: dark;
  --font-heading: "Iowan Old Style", "Palatino Linotype", Palatino, Georgia, serif;
  --radius: 10px;
}

body {
  background: radial-gradient(120% 90% at 35% 35%, #32202c, #170f16) fixed;
  color: #f3e8d6;
}

.dye-crimson { --main: #c22f38; --dark: #6c141d; --light: #f4b9a0 }
.dye-indigo { --main: #3557b7; --dark: #182a66; --light: #b5c8f5 }
.dye-saffron { --main: #eeb02a; --dark: #8c5a0a; --light: #fde7a4; --motif: #94480f }
.dye-teal { --main: #12958c; --dark: #084d4b; --light: #a8e6d5 }
.dye-plum { --main: #8c43a3; --dark: #471b57; --light: #e6bdea }
.dye-ivory { --main: #efe4cb; --dark: #85745a; --light: #d2bf99; --motif: #6d5a44 }
.dye-moss { --main: #649428; --dark: #314d10; --light: #d6e89c }
.dye-coral { --main: #f58364; --dark: #9a3a26; --light: #ffd9c2; --motif: #fff3e4 }
.dye-sky { --main: #72bde8; --dark: #2b6489; --light: #dcf1fc; --motif: #1f5378 }

dialog { border: 1px solid #4a3742; background: #241820; color: #f3e8d6 }
dialog > header { display: flex; align-items: center; justify-content: space-between }
dialog h2 { margin: 0; font: 600 1.5rem var(--font-heading) }

@media (prefers-reduced-motion: reduce) {
  * { animation: none !important; transition: none !important }
}
