"""A waka that's drawn once, and then sails across a wall of 64 by 32."""
import time
from wall import Wall

with Wall() as wall:
    wall.send("clear")
    wall.send("rect", 1, 22, 14, 2, "parauri")
    wall.send("line", 0, 18, 1, 21, "whero")
    wall.send("line", 14, 21, 15, 20, "whero")
    for y in range(12, 22):
        wall.send("line", 7, y, 7 + (21 - y) // 2, y, "mā")
    wall.send("show")

    for _ in range(64):
        time.sleep(0.1)
        wall.send("slide", 1, 0)
        wall.send("show")
