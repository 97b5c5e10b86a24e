.stats { margin: 0 }
