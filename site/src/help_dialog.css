.help { width: 44rem }
.keys { display: block; columns: 12rem; column-gap: 2rem }

h2:focus { outline: none }
