@import "stet/look";
@import "./styles/frame.css";
@import "./styles/chart.css";

@palette { color: #3f8fd0 }
