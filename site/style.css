@import "stet/look";

@palette { color: #ffc247; gray: cool }

#board { display: block; width: 100%; aspect-ratio: 1; }
