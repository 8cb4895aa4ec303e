"""Runs the built program and writes its inputs, for the scripts in this folder.

None of the program's rules belong here. Each model keeps its own, so that one slip can't fool two.
"""
import os
import subprocess

RDF_URI = "http://www.w3.org/1999/02/22-rdf-syntax-ns#"


def run(*arguments, stdin=b"", stdout=subprocess.PIPE):
    command = [os.environ["PROGRAM"], *arguments]
    return subprocess.run(command, input=stdin, stdout=stdout, stderr=subprocess.PIPE, timeout=60)


def rounds_or(default):
    """For a longer search than the gate's, set ROUNDS."""
    return int(os.environ.get("ROUNDS", default))


def sidecar(properties, attributes=""):
    """The prefix e is declared. A lone surrogate is let through, for the program to refuse."""
    return (
        f"<rdf:RDF xmlns:rdf='{RDF_URI}' xmlns:e='urn:e'>"
        f"<rdf:Description {attributes}>{properties}</rdf:Description></rdf:RDF>"
    ).encode(errors="surrogatepass")


def write_source(path, value):
    """Writes a sidecar whose only property is dc:source, and makes the folders above it."""
    os.makedirs(os.path.dirname(path), exist_ok=True)
    with open(path, "wb") as file:
        file.write(sidecar("", f"xmlns:d='http://purl.org/dc/elements/1.1/' d:source='{value}'"))


def read_source(path):
    """Returns the value that write_source wrote."""
    with open(path) as file:
        return file.read().split("'")[-2]
