# The glue in src/python.py needs only Python's standard library.
