"""Runs statements on a new SQLite database in memory.

Reads a JSON list of statements, and writes a JSON list that has the rows of each. A row is its
cells with commas between them. A statement that SQLite refuses has one row, which says why.
"""
import json
import sqlite3
import sys


def run(database, statement):
    values = [content for value in statement["values"] for content in value.values()]
    try:
        rows = database.execute(statement["text"], values).fetchall()
    except sqlite3.Error as error:
        return [f"SQLite refused it: {error}"]
    return [",".join("null" if cell is None else str(cell) for cell in row) for row in rows]


database = sqlite3.connect(":memory:")
json.dump([run(database, statement) for statement in json.load(sys.stdin)], sys.stdout)
