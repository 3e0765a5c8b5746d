"""A slow, plain model of what a count should show. It knows nothing of the program's own sums."""
import collections

# A picture that's due. An interlude has a pair of primes, and a product has its factors, from the
# outside in. `table` is the N of --groups-of, if the picture has to be made of groups of N.
Scene = collections.namedtuple("Scene", "number factors pair table")


def is_prime(number):
    return number > 1 and all(number % divisor for divisor in range(2, number))


def factors_of(number):
    for divisor in range(number, 1, -1):
        if number % divisor == 0 and is_prime(divisor):
            return [divisor] + factors_of(number // divisor)
    return []


def nesting_of(number, table):
    """The groups are arranged as that many dots would be, and each looks like its own number."""
    return factors_of(number // table) + factors_of(table) if table else factors_of(number)


def closest_pair(number):
    pairs = [(p, number - p) for p in range(number // 2 + 1) if is_prime(p) and is_prime(number - p)]
    return min(pairs, key=lambda pair: pair[1] - pair[0], default=None)


def scenes_of(numbers, interludes, groups_of):
    scenes = []
    for number in numbers:
        table = groups_of if groups_of and number % groups_of == 0 else None
        scenes.append(Scene(number, nesting_of(number, table), None, table))
        if interludes and number % 2 == 0 and (pair := closest_pair(number)):
            scenes.append(Scene(number, None, pair, None))
    return scenes


def captions_of(scene):
    """Returns the sum or the multiplication, and the line under it."""
    number, factors, pair, _ = scene
    if pair:
        return f"{number} = {pair[0]} + {pair[1]}", "two primes"
    if not factors:
        return "1", "one dot"
    if len(factors) == 1:
        return f"{number} is prime", "one pair" if number == 2 else f"one ring of {number}"
    innermost = "pairs" if factors[-1] == 2 else f"rings of {factors[-1]}"
    description = " groups of ".join(map(str, factors[:-1])) + " " + innermost
    return f"{number} = " + " × ".join(map(str, factors)), description
