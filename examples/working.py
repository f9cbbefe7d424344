def winner(a, b):
    total = a + b
    if total == 0:
        return "no votes"
    print(f"Alice {a / total:.1%}, Bob {b / total:.1%}")
    if a == b:
        return "tie"
    return "Alice" if a > b else "Bob"
