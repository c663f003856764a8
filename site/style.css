@import "stet/look";

@palette { color: #0f766e; gray: warm }

:root {
  --radius: 10px;
  font-variant-numeric: tabular-nums;
}
