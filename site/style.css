@import "stet/look";

@palette { color: #8f7bff; buttons: ink }

body { margin: 0; background: #0d0b24; }

main { position: fixed; inset: 0; overflow: hidden; color: #f4efff; background: #0d0b24; }

.scene { position: absolute; inset: 0; width: 100%; height: 100%; }
