import ./shell { Shell }

view HomeScreen() at "/" in Shell { <h1>"Welcome"</h1> }
