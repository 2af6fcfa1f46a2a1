.kept-card { justify-content: center }
