form { scroll-margin-block: 5rem }
.attached { display: grid; justify-items: start; gap: .5rem }
