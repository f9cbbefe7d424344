def winner(a, b, first, second):
    if a == b:
        return f"Tie on {a} votes each"
    name = first if a > b else second
    return f"{name} wins by {abs(a - b)}"
