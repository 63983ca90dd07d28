"""Writes two years of made-up exports to a folder, for timing `report`.

    python3 bench/make_load.py FOLDER [CONTAINERS] [VARIATION ...]

The default of 4,000 containers comes to about 106 million readings, in 3 GB. The variations are:
    own-legs   each lot's legs start and end at times of its own
    scattered  the manifest's rows are in no order
    ragged     readings are taken at uneven times, to a thousandth of a degree
    quoted     every cell outside the logs is in quotes
"""
import datetime, math, multiprocessing, os, random, sys

folder = sys.argv[1]
containers = int(sys.argv[2]) if len(sys.argv) > 2 else 4000
variations = set(sys.argv[3:])

QUALITIES = ["scent", "color", "retinol", "vitamin C"]
LEGS = ["truck to port", "origin dock", "sea", "transfer dock", "feeder ship", "van to warehouse"]
FIRST_DAY = 20089  # 2025-01-01
DATES = [str(datetime.date(1970, 1, 1) + datetime.timedelta(day)) for day in range(FIRST_DAY + 900)]
CLOCKS = ["T%02d:%02d:" % divmod(minute, 60) for minute in range(1440)]


def stamp(minute, zone, second="00"):
    day, clock = divmod(minute + (0 if zone == "Z" else 120), 1440)
    return DATES[day] + CLOCKS[clock] + second + zone


def save(name, rows):
    quote = '"' if "quoted" in variations else ""
    with open(f"{folder}/{name}", "w") as file:
        file.writelines(",".join(f"{quote}{cell}{quote}" for cell in row) + "\n" for row in rows)


def write_catalog():
    rng = random.Random(0)
    products = [["product", "storage_c", "freeze_c", "melt_c"]]
    limits = [["product", "quality", "min_percent"]]
    oven = [["product", "quality", "oven_c", "day", "percent_left"]]
    for number in range(300):
        name, storage = f"cream {number}", rng.choice([20, 25])
        products.append([name, storage, rng.randint(-15, -2), rng.randint(46, 60)])
        for quality in QUALITIES:
            limit, energy, life = rng.choice([80, 90]), rng.uniform(50, 120), rng.uniform(700, 1500)
            limits.append([name, quality, limit])
            for degrees in [30, 35, 40, 45, 50]:
                speed = math.exp(energy / 0.008314 * (1 / (storage + 273.15) - 1 / (degrees + 273.15)))
                for day in range(7, 91, 7):
                    left = 100 * (limit / 100) ** (day * speed / life) + rng.gauss(0, 0.2)
                    oven.append([name, quality, degrees, day, f"{left:.1f}"])

    save("products.csv", products)
    save("limits.csv", limits)
    save("oven.csv", oven)


# Writes one container's log, and returns its rows of the manifest.
def write_container(number):
    rng = random.Random(number + 1)
    logger, interval, zone = f"box-{number}", rng.choice([1, 5, 10]), rng.choice(["Z", "+02:00"])
    start = FIRST_DAY * 1440 + rng.randrange(730 * 1440)
    end = start + rng.randint(30 * 1440, 55 * 1440)
    bounds = [start] + sorted(rng.sample(range(start + 600, end - 600, 300), 4)) + [end, end + 900]

    gaps = [(rng.randrange(start, end), rng.randint(120, 600)) for _ in range(3)]
    missing = {minute for first, size in gaps for minute in range(first, first + size)}
    lines, drift, is_ragged = [], 0, "ragged" in variations
    for leg in range(5):
        mean, swing = rng.uniform(4, 34), rng.uniform(1, 8)
        for minute in range(bounds[leg] + (start - bounds[leg]) % interval, bounds[leg + 1], interval):
            drift = 0.99 * drift + 0.4 * (rng.random() - 0.5)
            degrees = mean + swing * math.sin(minute * math.tau / 1440) + drift
            if is_ragged:
                taken = stamp(minute + rng.randrange(2), zone, "%02d" % rng.randrange(60))
                lines.append(f"{taken},{degrees:.3f}")
            elif minute not in missing:
                lines.append(f"{stamp(minute, zone)},{degrees:.1f}")

    if number % 20 == 7:
        lines.reverse()
    ending = rng.choice(["\n", "\r\n"])
    with open(f"{folder}/logs/{logger}.csv", "w", newline="") as file:
        file.write(ending.join(["time,temp_c"] + lines + [""]))

    rows, worst = [], [rng.randint(38, 45) for _ in LEGS]
    for lot in range(number * 20, number * 20 + 20):
        product, age = f"cream {rng.randrange(300)}", rng.randrange(400)
        times = [bound + (rng.randrange(200) if "own-legs" in variations else 0) for bound in bounds]
        for leg, name in enumerate(LEGS):
            period = [stamp(times[leg], zone), stamp(times[leg + 1], zone)]
            source = [logger, interval] if leg < 5 else ["", ""]
            rows.append([f"L{lot:06}", product, age, name, *period, *source, worst[leg]])

    return rows


if __name__ == "__main__":
    os.makedirs(f"{folder}/logs", exist_ok=True)
    write_catalog()
    with multiprocessing.Pool() as pool:
        rows = [row for part in pool.map(write_container, range(containers)) for row in part]
    if "scattered" in variations:
        random.Random(0).shuffle(rows)
    header = "lot,product,age_days,leg,start,end,logger,interval_min,worst_c".split(",")
    save("manifest.csv", [header] + rows)
