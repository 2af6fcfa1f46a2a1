.hint { text-align: center }
.sharing { width: fit-content; margin-inline: auto; font-weight: 400 }
