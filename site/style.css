@import "stet/look";
@import "./art.css";

@palette { color: #c23d62; gray: warm }
