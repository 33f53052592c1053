"""Runs statements on the database that the argument names, which is sqlite or postgres.

Reads a JSON list of statements, and writes a JSON list that has the rows of each. A row is its
cells with commas between them, and a Bool is 1 or 0. A statement that the database refuses has one
row, which says why. So does one whose plan doesn't meet its `index_use`, which database.stet
describes.
"""
import base64
import ctypes
import ctypes.util
import json
import os
import sqlite3
import sys


MAX_READS = 1000


class Refused(Exception):
    pass


class Sqlite:
    """A new database in memory. It refuses a statement that takes too many steps, which shows that
    an index wasn't used, however fast the machine is."""

    MAX_STEPS = 20_000_000

    def __init__(self):
        self.connection = sqlite3.connect(":memory:", cached_statements=0)
        self.connection.set_progress_handler(lambda: True, self.MAX_STEPS)

    def rows(self, text, values):
        """A float that's a whole number is bound as an integer, as some drivers do."""
        contents = [base64.b64decode(it) if kind == "bytes" else it for kind, it in values]
        try:
            return self.connection.execute(text, contents).fetchall()
        except sqlite3.Error as error:
            raise Refused(error)

    def reads_few_rows(self, text, values):
        """Reading a row takes at least two steps, one for a column and one to move on."""
        plan = [row[3] for row in self.rows("explain query plan " + text, values)]
        steps = []
        self.connection.set_progress_handler(lambda: steps.append(1), 1)
        self.rows(text, values)
        self.connection.set_progress_handler(lambda: True, self.MAX_STEPS)
        return any(line.startswith("SEARCH") for line in plan) and len(steps) < 2 * MAX_READS

    def scans_no_table(self, text, values):
        plan = self.rows("explain query plan " + text, values)
        return not any(row[3].startswith("SCAN") for row in plan)


class Postgres:
    """The database in DATABASE_URL, through libpq, which binds each value with its type."""

    TYPES = {"boolean": 16, "bytes": 17, "integer": 20, "text": 25, "float": 701, "time": 1184}

    def __init__(self):
        self.pq = ctypes.CDLL(ctypes.util.find_library("pq"))
        self.pq.PQconnectdb.restype = self.pq.PQexecParams.restype = ctypes.c_void_p
        self.pq.PQerrorMessage.restype = self.pq.PQgetvalue.restype = ctypes.c_char_p
        self.connection = ctypes.c_void_p(self.pq.PQconnectdb(os.environ["DATABASE_URL"].encode()))

    def rows(self, text, values):
        types = (ctypes.c_uint * len(values))(*[self.TYPES[kind] for kind, _ in values])
        contents = (ctypes.c_char_p * len(values))(*[self.spelled(*value) for value in values])
        result = ctypes.c_void_p(self.pq.PQexecParams(
            self.connection, text.encode(), len(values), types, contents, None, None, 0))
        try:
            if problem := self.pq.PQerrorMessage(self.connection):
                raise Refused(problem.decode().splitlines()[0])
            return [[self.cell(result, row, column) for column in range(self.pq.PQnfields(result))]
                    for row in range(self.pq.PQntuples(result))]
        finally:
            self.pq.PQclear(result)

    def reads_few_rows(self, text, values):
        [[answer]] = self.rows("explain (analyze, format json) " + text, values)
        node = json.loads(answer)[0]["Plan"]
        while "Relation Name" not in node:
            [node] = node["Plans"]
        reads = (node["Actual Rows"] + node.get("Rows Removed by Filter", 0)) * node["Actual Loops"]
        return "Index Cond" in node and reads < MAX_READS

    def scans_no_table(self, text, values):
        return any("Index Cond" in line for [line] in self.rows("explain " + text, values))

    @staticmethod
    def spelled(kind, content):
        return ("\\x" + base64.b64decode(content).hex() if kind == "bytes" else str(content)).encode()

    def cell(self, result, row, column):
        if self.pq.PQgetisnull(result, row, column):
            return None
        text = self.pq.PQgetvalue(result, row, column).decode()
        return int(text == "t") if self.pq.PQftype(result, column) == self.TYPES["boolean"] else text


def run(database, statement):
    text, index_use = statement["text"], statement["index_use"]
    values = [item for value in statement["values"] for item in value.items()]
    try:
        rows = database.rows(text, values)
        if index_use != "optional" and not getattr(database, index_use)(text, values):
            raise Refused(f"its plan doesn't meet {index_use}")
    except Refused as error:
        return [f"refused: {error}"]
    return [",".join("null" if cell is None else str(cell) for cell in row) for row in rows]


database = {"sqlite": Sqlite, "postgres": Postgres}[sys.argv[1]]()
json.dump([run(database, statement) for statement in json.load(sys.stdin)], sys.stdout)
