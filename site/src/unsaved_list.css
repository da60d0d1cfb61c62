.unsaved { display: grid; grid-template-columns: minmax(0, 1fr) auto; align-items: center; gap: 0.75rem }
.unsaved .danger { height: auto; padding-block: 0.35rem; white-space: normal }
