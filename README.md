# What Ran Last Night

`whatran LOG` reads a home's power log, a CSV file with the columns `time` and `watts`.
