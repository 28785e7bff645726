"""Works out shipping fees, in cents."""


def weight_fee(grams):
    fee = 400
    while grams > 1000:
        grams -= 1000
        fee += 150
    return fee


def shipping_fee(grams, order_cents, express=False):
    if order_cents >= 5000 and not express:
        return 0
    fee = weight_fee(grams)
    return fee * 2 if express else fee
