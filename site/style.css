@import "stet/look";
@import "./styles/figures.css";
@import "./styles/stage.css";
@import "./styles/performance.css";

@palette { color: #b93a26; gray: warm }
