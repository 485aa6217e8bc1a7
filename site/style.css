@import "stet/look";
@import "./art.css";

@palette { color: #c23d62; gray: warm }

.stage { display: block; width: 100%; border-radius: 14px; }

.transport { display: flex; align-items: center; gap: 0.25rem; }
.transport input { flex: 1; min-width: 0; }
.transport .play { min-width: 6.5rem; }

.caption { display: flex; gap: 0.6rem; align-items: baseline; margin: 0; }
.caption b { flex: none; min-width: 3.6rem; }
