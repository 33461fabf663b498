// Brings old bytes up to date by sending mostly what changed.

pub module
