def share_out(a, b, seats):
    half = seats // 2
    if a >= b:
        return seats - half, half
    return half, seats - half
