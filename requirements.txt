# The old module needs no packages.
# files: legacy/depot.py
