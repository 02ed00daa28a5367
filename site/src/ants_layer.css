.ant, .crumb { pointer-events: none; }
.gave_up { opacity: 0.5; }
