"""Reads what the built program printed."""
import concurrent.futures

OUTCOMES = ["completed", "dropped", "expired", "canceled"]


class Report:
    """Waits for the driver to end, and reads its report."""

    def __init__(self, driver, exit_code=0):
        # A long table of slices doesn't fit in the pipe, so it's read while the driver runs.
        with concurrent.futures.ThreadPoolExecutor() as threads:
            output = threads.submit(driver.stdout.read)
            try:
                assert driver.wait(timeout=50) == exit_code, driver.returncode
            finally:
                driver.kill()
        self.text = output.result()
        print(self.text[:4000])
        self.counts = {name: int(self.cell(name)) for name in OUTCOMES}
        self.due = int(self.cell("all due"))
        assert sum(self.counts.values()) == self.due
        assert sum(self.table("Status").values()) == self.counts["completed"]

    def slices(self):
        """Returns the rows of the table of slices, having checked that they add up."""
        section = next(part for part in self.text.split("\n\n") if part.startswith("start "))
        headings, *lines = [line.split() for line in section.splitlines()]
        rows = [dict(zip(headings, line, strict=True)) for line in lines]
        for name, total in [*self.counts.items(), ("due", self.due)]:
            assert sum(int(row[name]) for row in rows) == total, name
        return rows

    def table(self, heading):
        """Returns the counts under a heading, by their labels."""
        sections = [part for part in self.text.split("\n\n") if part.startswith(heading + " ")]
        rows = [row.rsplit(None, 1) for part in sections for row in part.splitlines()[1:]]
        return {label: int(count) for label, count in rows}

    def cell(self, label):
        line = next(line for line in self.text.splitlines() if line.startswith(label + " "))
        return line[len(label):].split()[0]
