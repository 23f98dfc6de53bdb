"""Loads rows straight into the database, where the API would take too long. It needs `psql`."""
import os, subprocess

# The SQL for each column that a script may leave out, so a table's new column only has to go here.
# Ann wrote everything, nothing has been reworded, and Bo has accepted each proof.
DEFAULTS = {
    "project": dict(title="'a title'"),
    "st_seat": dict(tenant=":'p'"),
    "claim": dict(project=":'p'", title="repeat('t', 200)", revision=1, is_goal=True),
    "wording": dict(project=":'p'", revision=1, statement="'it holds'", author="'ann'"),
    "proof": dict(project=":'p'", revision=1, proposed_revision=1, argument="'clearly'",
                  proposer="'ann'", author="'ann'", decision="'accepted'", review_count=1),
    "premise": dict(project=":'p'", revision=1, proposed_revision=1),
    "review": dict(project=":'p'", number=1, verdict="'accepted'", reviewer="'bo'", comment="''"),
}


def run_sql(project, *statements):
    """Runs them in one transaction. They can write :'p' for the project's id."""
    command = ["psql", "-q1f-", "-v", "ON_ERROR_STOP=1", "-v", f"p={project}", os.environ["DATABASE_URL"]]
    subprocess.run(command, input="".join(f"{each}\n;" for each in statements).encode(), check=True)


def insert(table, source, **columns):
    """Returns the statement that adds a row for each one in `source`. That and the columns are SQL."""
    row = {**DEFAULTS[table], **columns}
    return f"insert into {table} ({', '.join(row)}) select {', '.join(map(str, row.values()))} from {source}"


def values(names, rows):
    """Returns a source with these tuples, which hold numbers, booleans and plain words."""
    return f"(values {', '.join(map(str, rows))}) given ({names})"


def insert_first_wordings():
    """Gives one to each claim of the project."""
    return insert("wording", "claim where project = :'p'", claim_id="id")


def insert_acceptances():
    """Gives each accepted proof of the project the review that the database requires."""
    accepted = "proof where project = :'p' and decision = 'accepted'"
    return insert("review", accepted, proof_id="id", version="1 + use_count")
