@import "stet/look";

@palette { color: #ffce4a }

canvas { display: block; width: min(100%, 1200px); aspect-ratio: 1200 / 620 }
