/* tools.stet says how these keep the buttons in their places. */
.tools { display: flex; flex-wrap: wrap; }
.die-tool { width: 8.5em; }
.strut { position: absolute; top: 0; width: 1px; visibility: hidden; }
