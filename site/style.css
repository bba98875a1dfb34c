@import "stet/look";
@import "./styles/figures.css";
@import "./styles/stage.css";

@palette { color: #b93a26; gray: warm }
