"""The depot's old surcharge code, quirks and all.

The decision table has to match it, so don't tidy its arithmetic. If a weight, a length, a size or
a surcharge's name changes in `surcharges`, update `old_thresholds` or `old_surcharges`, which are
both in src/old_tariff.stet. Then run test/old_bands.py, and build the program again.
"""


def zone_for(postcode):
    n = int(postcode)
    if n < 1000:
        return None
    if n < 8000:
        if n < 2000:
            return "LOCAL"
        if n == 4417:  # top of the pass
            return "REMOTE"
        if n >= 7000:
            if 7400 <= n < 7500:  # has its own van now
                return "MAINLAND"
            return "REMOTE"
        return "MAINLAND"
    if n < 8500:
        return "ISLAND"
    if n >= 9900:
        return "FIELDPOST"
    return "MAINLAND"


def surcharges(postcode, grams, a, b, c):
    """Returns the invoice's extra lines, in cents. The sides are in cm."""
    longest = max(a, b, c)
    if grams > 70000 or longest > 270:
        raise ValueError("freight, not a parcel")

    zone = zone_for(postcode)
    kg = grams // 1000
    lines = {}
    if kg > 20:
        if grams >= 31500:
            lines["weight"] = 1200
            if grams > 50000:
                lines["weight"] += 1300
            if longest >= 200 or a + b + c > 300:
                lines["size"] = 1800
        else:
            if zone != "LOCAL":
                lines["weight"] = 450
            if longest > 120:
                lines["size"] = 600
                if longest >= 200:
                    lines["size"] *= 3
            if a + b + c > 300:
                lines["size"] = 1800
        if zone == "ISLAND":
            lines["area"] = int(700 * 1.15)  # ferry, plus 15%
        elif zone == "REMOTE":
            lines["area"] = 350
    else:
        if a + b + c > 300 or not longest < 200:
            lines["size"] = 1800
        elif longest > 120:
            lines["size"] = 600
        if zone in ("REMOTE", "ISLAND"):
            if zone == "ISLAND":
                lines["area"] = 700
            elif grams > 2000 or longest > 60:  # or else the mail van takes it
                lines["area"] = 350
    return lines
