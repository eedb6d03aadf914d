"""Makes up an archive whose mistakes are known.

sample/ came from `python3 test/made_up_archive.py sample 8 16`.
"""
import itertools
import os
import random
import sys

HEADER = "page,surname,name,relation,sex,age,occupation,birthplace\n"
VOLUNTEERS = ["ada", "ben", "cora", "dev"]
HANDS = {"J. Moss": 0.15, "A. Reed": 0.01, "T. Hobb": 0.04}  # The share of rows with a smudge.
SURNAMES = "Turner Bunce Hall Marsh Dunn Carter Hughes Palmer Shaw Munro Barnes Clark".split()
NAMES = {
    "M": "John Samuel Arthur Edward Hugh Thomas Reuben Walter".split(),
    "F": "Hannah Susan Louisa Mary Maud Clara Ruth Eliza".split(),
}
JOBS = "Labourer Miner Carter Butcher Groom Mason Plumber".split()
PLACES = "Kent Sussex Devon Durham Suffolk Wales".split()


def original_page(rng, size):
    rows = []
    while len(rows) < size:
        surname, place, age = rng.choice(SURNAMES), rng.choice(PLACES), rng.randint(35, 60)
        names = {sex: rng.sample(pool, len(pool)) for sex, pool in NAMES.items()}
        people = [("Head", "M", age, rng.choice(JOBS)), ("Wife", "F", age - 3, "")]
        for years in sorted(rng.sample(range(1, 15), rng.randint(0, 5)), reverse=True):
            relation, sex = rng.choice([("Son", "M"), ("Daughter", "F")])
            people.append((relation, sex, years, "Scholar" if years > 4 else ""))
        for relation, sex, years, job in people:
            rows.append([surname, names[sex].pop(), relation, sex, str(years), job, place])
    return rows[:size]


def mistyped(rng, row, volunteer, hand):
    """Returns the row with one mistake at most."""
    if rng.random() < HANDS[hand]:
        column = rng.choice([0, 1, 4])
        return row[:column] + [row[column][:-2] + "?"] + row[column + 1:]
    if hand == "J. Moss" and rng.random() < 0.2:
        return [row[0], row[1].replace("a", "o", 1)] + row[2:]
    if volunteer == "ben" and rng.random() < 0.3:
        return [row[0].replace("u", "n", 1)] + row[1:]
    if volunteer == "dev" and rng.random() < 0.08:
        return row[:2] + [""] + row[2:]
    return row


def make(folder, pages, rows_per_page, unread_share=0):
    """Writes the archive, and returns how many differences it has.

    `unread_share` of the lines are cut short by a mark, in one copy.
    """
    rng = random.Random(1881)
    pairs = list(itertools.combinations(VOLUNTEERS, 2))
    files = {f"volunteers/{name}.csv": [HEADER] for name in VOLUNTEERS}
    files["pages.csv"] = ["page,hand\n"]
    differences = 0
    for number in range(pages):
        page, hand = f"f{number + 1:03}", list(HANDS)[number % 3]
        pair = pairs[(number + number // 3) % len(pairs)]
        files["pages.csv"].append(f"{page},{hand}\n")
        skipped = rng.randrange(2 * rows_per_page)
        for at, row in enumerate(original_page(rng, rows_per_page)):
            careless, careful = rng.sample(pair, 2)
            # A mark just below a skipped row would go with that row, so none is put there.
            if unread_share and at not in (skipped, skipped + 1) and rng.random() < unread_share:
                read = rng.choice([0, 0, 1, 2])
                typed = row[:read] + ["[illegible]"]
                differences += sum(cell != "" for cell in row[read:])
            else:
                typed = None if at == skipped else mistyped(rng, row, careless, hand)
                differences += typed != row
            for name, cells in [(careless, typed), (careful, row)]:
                if cells:
                    files[f"volunteers/{name}.csv"].append(",".join([page] + cells) + "\n")
        for name in pair:
            files[f"volunteers/{name}.csv"].append(f"{page},[end]\n")

    os.makedirs(f"{folder}/volunteers")
    for name, lines in files.items():
        with open(f"{folder}/{name}", "w") as file:
            file.writelines(lines)
    return differences


if __name__ == "__main__":
    print(make(sys.argv[1], int(sys.argv[2]), int(sys.argv[3])), "differences")
