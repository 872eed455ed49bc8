@import "stet/look";

@palette { color: #e8562a }

body { margin: 0; overflow: hidden }

canvas { position: fixed; inset: 0; width: 100%; height: 100%; touch-action: none }
