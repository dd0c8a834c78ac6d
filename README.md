# Paste and Paper

Run a bill-posting business during election month.
