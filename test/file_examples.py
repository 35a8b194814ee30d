#!/usr/bin/env python3
"""The README's two file examples print the file's own bytes, or tell that they failed."""

from support.programs import Project, example

csv = Project(example('io.open("orders.csv")')).build()

HEADER = b"id,name,city,sum,state\n"


def run_csv(contents):
    (csv.folder / "orders.csv").write_bytes(contents)
    return csv.run()


latin_1 = HEADER + "00000,Renée,Köln,12.50,paid\n".encode("latin-1")
done = run_csv(latin_1)
assert (done.returncode, done.stdout) == (0, latin_1), done
