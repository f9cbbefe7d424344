def winner(alice, bob):
    if alice >= bob:
        return "Alice"
    return "Bob"
