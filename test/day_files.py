"""Writes a day's CSV files into the current folder."""


def clock(minute):
    return f"{minute // 60}:{minute % 60:02}"


def write(name, header, rows):
    with open(name, "w") as file:
        file.write("\n".join([header, *rows]) + "\n")
