/* The old brand gray was #343434. */
body { color: #343434; background: white url(paper.png); }
.card { border: 1px solid hsl(0 0% 86%); padding: 15px 24px; }
.card .hint { color: rgb(118, 118, 118); margin-top: 25px; }
