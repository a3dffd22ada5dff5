.weekly { white-space: nowrap; font-variant-numeric: tabular-nums }
