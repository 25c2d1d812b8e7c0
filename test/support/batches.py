"""The largest of everything that the limits allow, and the bodies of batches."""

BATCH = 20_000
LONGEST_INPUT = "9" * 500
LONGEST_PROSE = "x" * 10_000

# The difference between these has over 20,000 digits.
LEAST = "7" * 194 + "e-9999"
MOST = "7" * 195 + "e9999"


def longest_number(ending):
    """1.777 and so on, in 200 bytes with these last digits."""
    return "1." + ending.rjust(198, "7")


def longest_name(beginning):
    return beginning.ljust(64, "x")


def longest_names(prefix, count=BATCH):
    """They're in the order that the server lists them."""
    return [longest_name(f"{prefix}-{n:05}") for n in range(count)]


def tests_of(ids, reference, function=None, input=""):
    """With no `function`, each test is in one of its own, which is named for it."""
    return [{"id": id, "function": function or id, "input": input, "reference": reference} for id in ids]


def run_of(answers):
    """Takes the answers by test id."""
    return {"firmware": "2.1", "results": [{"test": test, "answer": answer} for test, answer in answers.items()]}
