h2, p { margin: 0 }
.lesson { display: flex; align-items: center; gap: 0.9rem }
