.badge { justify-self: start }
