@import "stet/look";

@palette { color: #f08fa8; gray: warm }

canvas { display: block; width: 900px; aspect-ratio: 1300 / 1080; }
