"""Loads rows straight into the database, where the API would take too long. It needs `psql`."""
import os, subprocess


def run_sql(project, script):
    """Runs it in one transaction. It can write :'p' for the project's id."""
    command = ["psql", "-q1f-", "-v", "ON_ERROR_STOP=1", "-v", f"p={project}", os.environ["DATABASE_URL"]]
    subprocess.run(command, input=script.encode(), check=True)
