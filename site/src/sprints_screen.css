label { max-width: none }
