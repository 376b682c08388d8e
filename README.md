# Length of Stay Patterns

`los` converts hotel stay restrictions into yes-or-no patterns for each arrival date, and back.
