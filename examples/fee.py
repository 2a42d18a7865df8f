def fee(order):
    if order.free:
        return 0
    # Round up, never down.
    return ceil(order)  # in cents
