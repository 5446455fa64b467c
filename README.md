# Quantity Breaks for Quotes

`breaks` reads a job, such as examples/bracket.json, that lists the ways to make a part.
