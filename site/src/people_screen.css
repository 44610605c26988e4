form { max-width: none; margin-top: 1rem }
