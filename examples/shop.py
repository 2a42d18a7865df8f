import math

def total(order, rate):
    price = sum(line.cost for line in order)
    if price > 100:
        price = (price - 100) * 0.9 + 100
    fee = math.ceil(order.weight / 5) * (base(order.zone) + order.distance * 0.02)
    return round(price * (1 + rate), 2) + fee

def base(zone):
    if zone == "far away":
        return 9
    return 4
