.ant, .crumb { pointer-events: none; }
.gave_up { opacity: 0.5; }
.route { fill: none; stroke-width: 28; stroke-linecap: round; stroke-linejoin: round; opacity: 0.17; }
