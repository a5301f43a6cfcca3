.stack { --gap: 10px; }
h3 { margin: 0; }
.outcome, .staffing { font-size: 13px; }
.outcome b { color: white; }
