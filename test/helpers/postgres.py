"""Asks the server's database how much work it has done."""
import os
import subprocess
import time


def sql(statement):
    command = ["psql", os.environ["DATABASE_URL"], "-XAtc", statement]
    return subprocess.run(command, check=True, capture_output=True, text=True).stdout.strip()


def rows_read(table):
    """Call this with no server running, since a connection may only report its counts as it ends."""
    while sql("select count(*) from pg_stat_activity where datname = current_database() and usename = user") != "1":
        time.sleep(0.1)
    return int(sql(f"select seq_tup_read + idx_tup_fetch from pg_stat_user_tables where relname = '{table}'"))
