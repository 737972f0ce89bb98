
3059614320 9224 18 2 5803
