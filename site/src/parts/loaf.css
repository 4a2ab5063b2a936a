.loaf {
  width: var(--loaf-size, 1.75rem);
  height: var(--loaf-size, 1.75rem);
  flex: none;
  stroke: #6b3a17;
  stroke-width: 1.5;
  stroke-linecap: round;
  stroke-linejoin: round;
}

.crust { fill: #e0a253; }
.dark-bake { fill: #b9712f; }
.crumb { fill: #f2d7a4; }
.score { fill: none; stroke: #fbeccd; stroke-width: 2.4; }
.swirl { fill: none; stroke-width: 2; }
