"""What the scripts in test/ and slow/ share. No script imports another.

PROGRAM names the built server, DATABASE_URL an empty database, and PORT and URL where it listens.
`stet test --scripts` sets those for the scripts in test/.
"""
