import json


def open_log(name):
    return open(name + ".log", "a")


def load(path):
    f = open(path)
    header = f.readline()
    if header.startswith("#"):
        header = f.readline()
    if not header:
        return []
    rows = f.readlines()
    f.close()
    return rows


def save(path, rows):
    with open(path, "w") as out:
        json.dump(rows, out)


def run(paths, uploader):
    log = open_log("nightly")
    for path in paths:
        save(path + ".json", load(path))
        uploader.send(open(path + ".json"))
    log.close()
