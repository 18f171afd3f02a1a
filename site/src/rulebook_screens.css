.day-picker, .day-picker label { display: flex; flex-flow: row wrap; align-items: center; gap: .5rem }
.day-picker input { width: auto }
