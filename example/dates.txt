2024-01-31
2024-02-29
2024-03-31
