"""The parts of runner.py. This package's name is one that no user's file should have.

- The process: importer, steps, surroundings, warning_filters, memory and listings.
- Finding tests: finding and homes.
- One run of a test: plans, layers, set_ups, cases and arguments.
- pytest: stand_in, approx, checks, fixtures, marks and rows.
- Why a test didn't pass: errors, not_run and needs.
"""
