.first-steps { display: grid; justify-items: center; gap: 1rem; padding: 2.5rem 1rem; text-align: center; }
.shelf { --loaf-size: clamp(2.25rem, 9vw, 4rem); display: flex; gap: 0.5rem; }
h2 { margin: 0; }
ol { display: flex; flex-wrap: wrap; justify-content: center; gap: 1.5rem; margin: 0; padding: 0; list-style: none; }
li { display: grid; align-content: start; gap: 0.5rem; width: 14rem; margin: 0; }
