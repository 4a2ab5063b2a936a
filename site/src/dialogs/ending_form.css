.affected li { flex-wrap: wrap; }
.affected li > div { flex: 1 1 12rem; }
.affected select { width: 12rem; }
