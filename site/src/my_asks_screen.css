.own { --gap: 2rem }
