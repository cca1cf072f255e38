// How much one member may add in a day.
