@import "stet/look";

@palette { color: #1f6257; gray: warm }

:root {
  --mat: #24544c;
  --highlight: #ffd98a;
}
