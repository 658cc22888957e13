@import "stet/look";
@import "./styles/frame.css";
@import "./styles/chart.css";
@import "./styles/tracks.css";
@import "./styles/timeline.css";
@import "./styles/helm.css";
@import "./styles/shelf.css";
@import "./styles/plotting.css";
@import "./styles/reference.css";
@import "./styles/narrow.css";

@palette { color: #f1cf8a; gray: cool }
