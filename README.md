# Steady Family Jigsaw

A UDP server for a shared jigsaw that interprets shaky pointer movements.
