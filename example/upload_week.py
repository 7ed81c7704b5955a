#!/usr/bin/env python3
"""Stands in for the example's two inverters: writes the past week's logs to the given folder.

The sites are on the equator, so that the same readings suit any date.
"""
import datetime
import pathlib
import sys

TIME_ZONE = datetime.timezone(datetime.timedelta(hours=-5))  # as in config/settings.json

# A clear sky's light in Wh/m², and what each array then produces in Wh, for the hours from 6:00.
LIGHT = [50, 290, 545, 755, 905, 985, 995, 940, 810, 615, 370, 115]
ENERGY = {
    "elm-12": [0, 450, 1600, 2670, 3050, 3190, 3090, 2790, 2270, 1590, 730, 70],
    "oak-7": [150, 1020, 2290, 3400, 4240, 4750, 4910, 4740, 4200, 2710, 1100, 0],
}

# Each kind of day has these shares of that light and that energy.
KINDS = {"good": (1, 0.97), "short": (1, 0.5), "cloudy": (0.3, 0.15)}

WEEK = {
    "elm-12": ["good", "short", "short", "cloudy", "short", "short", "short"],
    "oak-7": ["good"] * 7,
}


def write_log(folder, site, date, kind):
    light_share, energy_share = KINDS[kind]
    readings = dict(enumerate(zip(ENERGY[site], LIGHT), start=6))
    lines = ["hour,energy_wh,irradiance_wh_m2"]
    for hour in range(24):
        energy, light = readings.get(hour, (0, 0))
        lines.append(f"{hour},{energy * energy_share:.0f},{light * light_share:.0f}")
    folder.mkdir(parents=True, exist_ok=True)
    (folder / f"{site}_{date}.csv").write_text("\n".join(lines) + "\n")


if __name__ == "__main__":
    if len(sys.argv) != 2:
        sys.exit("usage: upload_week.py FOLDER")
    today = datetime.datetime.now(TIME_ZONE).date()
    for site, kinds in WEEK.items():
        for age, kind in enumerate(reversed(kinds), start=1):
            write_log(pathlib.Path(sys.argv[1]), site, today - datetime.timedelta(age), kind)
