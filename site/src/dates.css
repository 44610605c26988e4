.due { display: inline-block }
