@import "stet/look";

@palette { color: #9a4420; gray: warm }

:root {
  --font-heading: "Iowan Old Style", "Palatino Linotype", Palatino, Georgia, serif;
  color-scheme: light;
}

.september { --sky: #86b8c9; --hills: #8a9c58; --meadow: #5d6b3a }
.october { --sky: #e2b476; --hills: #b07a45; --meadow: #6b6338 }
.november { --sky: #d8906c; --hills: #8f5843; --meadow: #66543a }
.december, .january, .february { --sky: #8296b5; --hills: #c2cede; --meadow: #d6dee8 }
.march, .april, .may { --sky: #9ccfd2; --hills: #93b86b; --meadow: #5c5a38 }
.june, .july, .august { --sky: #69b0dc; --hills: #6f9f52; --meadow: #44602f }

.page {
  display: grid;
  justify-items: center;
  height: 100dvh;
  overflow: clip;
  background: var(--sky);
  transition: background-color 2s;
}

.scene { position: relative; height: 100dvh; aspect-ratio: 3 / 4 }
