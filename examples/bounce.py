"""A ball that bounces around a wall of 64 by 32 until you press Ctrl-C."""
import time
from wall import Wall

with Wall() as wall:
    x, y, across, down = 0, 10, 1, 1
    while True:
        wall.send("clear")
        wall.send("rect", x + 1, y, 3, 5, "whero")
        wall.send("rect", x, y + 1, 5, 3, "whero")
        wall.send("dot", x + 1, y + 1, "white")
        wall.send("show")
        time.sleep(0.05)

        x, y = x + across, y + down
        if x in (0, 59):
            across = -across
        if y in (0, 27):
            down = -down
