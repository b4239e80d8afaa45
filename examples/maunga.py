"""A snowy mountain by the sea, for a wall of 64 by 32."""
from wall import Wall

with Wall() as wall:
    for y in range(25):
        wall.send("line", 0, y, 63, y, f"#{20 + 9 * y:02x}{50 + 5 * y:02x}{190 - 2 * y:02x}")
    wall.send("rect", 51, 5, 4, 6, "kōwhai")
    wall.send("rect", 50, 6, 6, 4, "kōwhai")
    for y in range(6, 25):
        spread = 1 + (y - 6) * (y + 8) // 22
        wall.send("line", 27 - spread, y, 28 + spread, y, "white" if y < 12 else "#206030")
    wall.send("rect", 0, 25, 64, 7, "#003080")
    for x in range(2, 64, 9):
        wall.send("line", x, 27 + x % 4, x + 3, 27 + x % 4, "#60b0ff")
    wall.send("show")
