.stepper { display: flex; align-items: center; justify-content: space-between }
.stepper output { font-size: 1.35rem; font-weight: 600 }
.segmented { display: flex; width: 100% }
.segmented button { flex: 1 }
.loads label { flex: none; width: auto }
