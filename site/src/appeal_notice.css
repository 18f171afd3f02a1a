p { margin: 0 }
.ruling { margin-top: .5rem }
