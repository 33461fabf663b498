# rolldelta
A Stet package that brings old bytes up to date by sending mostly what changed. It's being built: SPEC.md says what it will do.
