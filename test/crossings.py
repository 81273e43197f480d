# A slow model of the crossings, worked out from the spec's words, which the scripts share.
from itertools import permutations


# Yields the chronicle's lines without their marks, in no set order. A step is a date and the exact
# values of the dogs a, b and c.
def crossings(steps):
    for dog, other in permutations(range(3), 2):
        was_behind = False
        for at, (date, values) in enumerate(steps):
            if was_behind and values[dog] > values[other]:
                strength = lambda d: (abs(values[d] - steps[at - 1][1][d]), -d)
                way = "over" if strength(dog) > strength(other) else "under"
                yield f"{date}: {'abc'[dog]} overtakes {'abc'[other]}, passing {way}"
            if values[dog] != values[other]:
                was_behind = values[dog] < values[other]
