.candidates { margin-block: 0 }
.candidates small { white-space: normal }
