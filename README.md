# The Last Dice Standing

A cut-and-choose wagering game over a hundred dice, served over TCP, a line at a time.
