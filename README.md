# Room for One More Rider

A pushing puzzle for the terminal, played from the doors of a subway car.
