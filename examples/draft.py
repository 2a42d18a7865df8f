def total(order):
    price = sum(order
    if price > 100
        price -= 5
    for item in order:
