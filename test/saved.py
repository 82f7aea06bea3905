"""Reads, adds to and holds up the flights that a browser has saved, behind the page's back."""

import contextlib

from chromium import expect


def with_saved_files(tab, script):
    """Runs a script that has the store in which the page keeps its flights as `files`."""
    return tab.run(f"""(async () => {{
        const answer = request => new Promise(done => request.onsuccess = () => done(request.result))
        const [{{ name }}] = await indexedDB.databases()
        const database = await answer(indexedDB.open(name))
        const files = database.transaction("files", "readwrite").objectStore("files")
        {script}
    }})()""")


def saved_flights(tab, value):
    return with_saved_files(tab, f"""
        return (await answer(files.getAll())).map(file => JSON.parse(file.body)).map({value})""")


def expect_saved_numbers(tab, highest):
    expect(lambda: len(saved_flights(tab, "it => it.number")), highest)
    numbers = sorted(saved_flights(tab, "it => it.number"))
    assert numbers == list(range(1, highest + 1)), f"the numbers begin {numbers[:5]}"


def copy_first_flight(tab, highest):
    with_saved_files(tab, f"""
        const [first] = await answer(files.getAll())
        for (let number = 2; number <= {highest}; number++) {{
            const key = "print/" + number
            const file = {{ ...first, key, body: JSON.stringify({{ ...JSON.parse(first.body), number }}) }}
            files.keyPath ? files.put(file) : files.put(file, key)
        }}""")


@contextlib.contextmanager
def storage_kept_busy(browser):
    """No tab can read or save a flight until this ends."""
    tab = browser.open("/licenses.txt")
    with_saved_files(tab, """
        const keep_busy = () => { if (!window.is_done) files.get("").onsuccess = keep_busy }
        await answer(files.get(""))
        keep_busy()""")
    yield
    tab.run("window.is_done = true")
