"""A run of a test is made of layers, each of which is a set-up with its tear-down."""


class Layer:
    """The tear-down only runs if the set-up went well. The clean-ups then run either way.

    The set-up and the tear-down may each be None.
    """

    def __init__(self, set_up, tear_down):
        self.set_up, self.tear_down = set_up, tear_down
        self.clean_ups = lambda: ()
