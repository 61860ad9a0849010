@import "stet/look";

@palette { color: #f4876e; gray: cool }

body { background: #0c262d }

.stage { display: grid; border-radius: 14px; overflow: hidden }
.stage canvas { grid-area: 1 / 1; width: 100% }
