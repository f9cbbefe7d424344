QUORUM = 20


def points(first, second):
    return 2 * first + second


def winner(alice_first, alice_second, bob_first, bob_second, spoiled):
    if alice_first + bob_first + spoiled < QUORUM:
        return "no quorum"
    alice = (points(alice_first, alice_second), alice_first)
    bob = (points(bob_first, bob_second), bob_first)
    if alice == bob:
        return "tie"
    return "Alice" if alice > bob else "Bob"
