from shipping import shipping_fee, weight_fee


def test_light_parcel():
    assert weight_fee(200) == 400


def test_another_light_parcel():
    assert weight_fee(300) == 400


def test_heavy_parcel():
    assert shipping_fee(2001, 100) == 700


def test_large_order_is_free():
    assert shipping_fee(200, 9000) == 0


def test_express_is_never_free():
    assert shipping_fee(200, 9000, express=True) == 800


def test_is_documented():
    import shipping

    assert shipping.__doc__


def test_old_price():
    assert weight_fee(200) == 350
