.withdrawn { display: grid; justify-items: start; gap: 0.5rem; scroll-margin-top: 8rem; overflow-wrap: anywhere }
.withdrawn p, .withdrawn ul { margin: 0 }
.withdrawn ul { width: 100%; max-height: 12rem; overflow-y: auto }
