#!/usr/bin/env python3
# Checks that a product that wasn't sold costs only the time to read it.
import json, os, random, resource, subprocess

example = os.path.join(os.path.dirname(__file__), "..", "example")
speaker = json.load(open(example + "/products.json"))["speaker"]
northland = json.load(open(example + "/northland.json"))


def write_catalog(file, products):
    with open(file, "w") as catalog:
        catalog.write(json.dumps(products))


def write_tables(count, filing):
    for m in range(count):
        with open(f"table{m}.json", "w") as table:
            json.dump({**northland, "market": f"m{m}", "filing": filing}, table)
    return [f"table{m}.json" for m in range(count)]


def write_sales(file, rows):
    with open(file, "w") as sales:
        sales.write("market,product,units,month\n")
        sales.writelines(f"m{m},p{p},{units},2026-{month:02}\n" for m, p, units, month in rows)


def processor_time():
    usage = resource.getrusage(resource.RUSAGE_CHILDREN)
    return usage.ru_utime + usage.ru_stime


# Returns the output, and the processor time, which a busy machine changes little.
def run(catalog, sales, options):
    start = processor_time()
    command = [os.environ["PROGRAM"], "--products", catalog, "--sales", sales, *options]
    output = subprocess.run(command, stdout=subprocess.PIPE, check=True).stdout
    return output, processor_time() - start


# Returns the output, which has to be the same for large.json as for small.json.
def compare(options):
    write_sales("none.csv", [])
    for _ in range(3):  # Only a run that's slow every time is a failure.
        _, reading = run("large.json", "none.csv", ["table0.json"])
        expected, small = run("small.json", "sales.csv", options)
        output, large = run("large.json", "sales.csv", options)
        assert output == expected
        if large <= 1.5 * (small + reading) + 0.1:
            return output
    raise SystemExit(f"took {large:.1f} s, against {small:.1f} s, and {reading:.1f} s to read")


# 200 products of 50,000 are sold in each month, in 50 markets.
write_catalog("small.json", {f"p{p}": speaker for p in range(200)})
write_catalog("large.json", {f"p{p}": speaker for p in range(50_000)})
tables = write_tables(50, "monthly")
write_sales(
    "sales.csv",
    [(m, p, 100, month) for m in range(50) for p in range(200) for month in range(1, 13)],
)
assert compare(tables).startswith(b"m0: 54,797.60 EUR due")
assert compare(["--year", "2026", *tables]).startswith(b"m0 2026-01: 4,566.47 EUR due")

# So many markets and periods that even a glance at each unsold product in each would show. The few
# that are sold or returned are anywhere in the catalog, and differ from market to market. One that
# isn't sold is huge.
draw = random.Random(1)
order = draw.sample(range(100_000), 100_000)
sold = set(draw.sample(order, 100))
catalog = {f"p{p}": speaker if p in sold else {"items": []} for p in order}
write_catalog("small.json", {f"p{p}": speaker for p in order if p in sold})
write_catalog("large.json", {**catalog, "huge": {"items": speaker["items"] * 2000}})
choices = sorted(sold)
for filing, fewest_units, options in [
    ("yearly", 0, []),
    ("yearly", -50, ["--year", "2026"]),
    ("quarterly", -50, ["--year", "2026", "--json"]),
    ("monthly", -50, ["--year", "2026", "--explain"]),
]:
    rows = [
        (m, draw.choice(choices), draw.randint(fewest_units, 100), draw.randint(1, 12))
        for m in range(1000)
        for _ in range(draw.randint(0, 3))
    ]
    write_sales("sales.csv", rows)
    compare(options + write_tables(1000, filing))
