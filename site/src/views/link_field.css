.link-field { display: flex; flex: 1 1 16rem; gap: 0.4rem; min-width: 0 }
input { flex: 1; width: 0; text-overflow: ellipsis }
button { flex: none }
